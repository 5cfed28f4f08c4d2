// The post office's regulars, and their portraits.
import ./issues { Issue }

// Each is an SVG path, drawn over a head whose middle is at (24, 23).
table Hair | path: Literal {
  bun      | "M13 23 a11 12 0 0 1 22 0 q-7 -2 -11 -7 q-4 5 -11 7 Z M19 8 a5 5 0 1 1 10 0 a5 5 0 0 1 -10 0"
  bob      | "M11 33 v-11 a13 13 0 0 1 26 0 v11 h-4 v-13 q-9 0 -14 -4 l-4 5 v12 Z"
  parted   | "M13 23 q-2 -14 12 -13 q12 0 10 13 q-2 -3 -3 -7 q-8 3 -16 1 q-1 3 -3 6 Z"
  curls    | "M13 25 a4 4 0 0 1 -1 -8 a5 5 0 0 1 6 -7 a7 6 0 0 1 12 0 a5 5 0 0 1 6 7 a4 4 0 0 1 -1 8 q-1 -9 -11 -9 q-10 0 -11 9 Z"
  bowler   | "M9 18 q0 -2 5 -2 v-3 a10 9 0 0 1 20 0 v3 q5 0 5 2 Z"
  bearded  | "M13 22 a11 12 0 0 1 22 0 q-2 -7 -11 -7 q-9 0 -11 7 Z M13.5 24 q2 5 6 4 v5 h9 v-5 q4 1 6 -4 q1 15 -10.5 15 q-11.5 0 -10.5 -15 Z"
}

pub table Person | title: Str | skin: Literal | hair: Hair | hair_color: Literal
    | has_glasses: Bool {
  pemberly  | "Mrs. Pemberly"   | "#f3cdb0" | :bun     | "#b9b4ad" | true
  okafor    | "Dr. Okafor"      | "#8a5638" | :bearded | "#241a15" | false
  tanaka    | "Miss Tanaka"     | "#f0d0a8" | :bob     | "#1f1c24" | false
  finch     | "Mr. Finch"       | "#efc3a0" | :bowler  | "#3b3640" | true
  rosa      | "Aunt Rosa"       | "#cf9668" | :curls   | "#4a2a1a" | false
  lindqvist | "Mr. Lindqvist"   | "#f6d6bd" | :parted  | "#d2a240" | false
  adeyemi   | "Ms. Adeyemi"     | "#7a4a30" | :bun     | "#1c1512" | false
  barnaby   | "Captain Barnaby" | "#eab694" | :bearded | "#dcd8d0" | false
  maeve     | "Little Maeve"    | "#f8d8c0" | :curls   | "#c4552a" | false
  rao       | "Professor Rao"   | "#b57c50" | :parted  | "#2a2422" | true
  duval     | "Madame Duval"    | "#ecc4a4" | :bob     | "#7c3a26" | true
  haddad    | "Mr. Haddad"      | "#c9946a" | :bowler  | "#6b4428" | false
}

// Who stands at this place in the queue. Each issue draws its own crowd.
pub fn Person.in_queue(issue: Issue, customer: Int) -> Person {
  Person.all[(Int(issue) * 5 + customer) % Person.all.size]
}

pub view Portrait(person: Person, is_happy: Bool) {
  <svg viewBox="0 0 48 48" aria-hidden="true">
    <path class="coat" d="M5 49 q1 -13 19 -13 q18 0 19 13 Z"/>
    <path class="collar" d="M18 36 l6 8 l6 -8 Z"/>
    <ellipse cx="24" cy="24" rx="10.5" ry="12" fill={person.skin}/>
    <path d={person.hair.path} fill={person.hair_color}/>
    <path class="eyes" d="M19.5 23.5 h0 M28.5 23.5 h0"/>
    <path class="line" d={if is_happy { "M20.5 29 q3.5 4 7 0" } else { "M22 30.5 h4" }}/>
    if person.has_glasses {
      <g class="line"><circle cx="19.5" cy="23.5" r="3.6"/><circle cx="28.5" cy="23.5" r="3.6"/></g>
    }
  </svg>
}
