import page { FakeStorage }
import ./counter { Counter }
import ./helpers { cell, orchard, path, tear_hint }
import ./old_save { Filed }
import ./pencil { Mark }
import ./progress { counter_after }

// With so few tabs and sheets, drawn steps often meet at one.
type Tab = left | right
type Name = intact_old | torn_old | new
type Act = tear_round_pear | tear_the_rest | sell_pear | mark | show_tear | take_fresh_sheet

type Step =
  | play(Tab, Name, Act)
  | look(Tab, Name)
  | reload(Tab)
  | scribble(Name, Text)
  | set_full(Bool)

fn change_for(act: Act, seen: Progress) -> Change {
  counter = counter_after(seen.moves, orchard())
  match act {
    :tear_round_pear => :play(:tear(path(2, 0, "DDLL")))
    :tear_the_rest => :play(:tear(path(2, 2, "D")))
    :sell_pear => :play(:sell(1, cell(0, 0), "PEAR"))
    :mark => :mark(Mark { customer: 2, stamp: cell(3, 2) }, counter)
    :show_tear => tear_hint(counter)
    :take_fresh_sheet => :take_fresh_sheet(counter)
  }
}

const old_copies = OldSave {
  sheets: [
    Filed { name: "intact_old", progress: Progress { clues_paid_for: [0] } },
    Filed { name: "torn_old", progress: Progress { moves: [:tear(path(2, 0, "DDLL"))] } },
  ],
}

type Kept = old_copy(Progress) | own(Progress) | scribbled(step: Int)

// Play that there was no room for, and what the browser had when it began.
data Waiting { from: Kept, progress: Progress }

data Model { kept: Map<Name, Kept>, waiting: Map<(Tab, Name), Waiting> = Map() }

fn Model.after_reload(self, name: Name) -> Progress {
  match @kept[name] {
    :old_copy(progress) | :own(progress) => progress
    :scribbled(_) => Progress {}
  }
}

fn Model.seen(self, tab: Tab, name: Name) -> Progress {
  if @waiting.get((tab, name)) is some(it) and it.from == @kept[name] { return it.progress }
  @after_reload(name)
}

// A tab gives up its waiting play when it finds something else saved.
fn Model.look(edit self, tab: Tab, name: Name) {
  if @waiting.get((tab, name))?.from != @kept[name] { _ = @waiting.swap_remove((tab, name)) }
}

fn Model.play(edit self, tab: Tab, name: Name, change: Change, is_full: Bool) -> Bool {
  for any_name in Name.all { @look(tab, any_name) }
  var progress = @seen(tab, name)
  is_accepted = changes.apply(edit progress, change, orchard())
  if progress != @after_reload(name) {
    @waiting[(tab, name)] = Waiting { from: @kept[name], progress }
  }

  if is_full { return is_accepted }
  for other in Name.all {
    if @waiting.swap_remove((tab, other)) is some(it) { @kept[other] = :own(it.progress) }
  }

  is_accepted
}

// Neither tab ever hears of the other's saves, so each is as stale as it can be.
test "two tabs agree with a plain model, through reloads, damage and full storage" (
  steps: List<Step>,
) {
  var storage = FakeStorage.new(), tabs = [Drawer(), Drawer()]
  var model = Model {
    kept: Map.of(Name.all, name => (name, Kept.old_copy(old_copies.find(name.name)))),
  }

  for at, step in steps {
    if step is :set_full(is_now) { storage.is_full = is_now }
    is_full = storage.is_full
    with Storage = edit storage {
      match step {
        :play(tab, name, act) => {
          change = change_for(act, model.seen(tab, name))
          is_accepted = play(edit tabs[Int(tab)], name.name, orchard(), change, old_copies)
          expect is_accepted == model.play(tab, name, change, is_full)
          expect tabs[Int(tab)].unsaved().size == Name.all.count(it => model.waiting.has((tab, it)))
        }
        :look(tab, name) => {
          read(edit tabs[Int(tab)], name.name, old_copies)
          model.look(tab, name)
        }
        :reload(tab) => {
          tabs[Int(tab)] = Drawer()
          model.waiting.retain(((waiting, _), _) => waiting != tab)
        }
        :scribble(name, text) => if Storage.set(:local, key_of(name.name), "{at}{text}") {
          model.kept[name] = :scribbled(at)
        }
        :set_full(_) => {}
      }

      for tab in Tab.all {
        for name in Name.all { expect opened(tabs[Int(tab)], name) == model.seen(tab, name) }
      }
    }
  }
}

fn opened(take sheets: Drawer, name: Name) -> Progress {
  read(edit sheets, name.name, old_copies)
  sheets.find(name.name)
}

test "a year of other sheets are all kept, and a move reads and writes only its own"
    with Storage = FakeStorage.new() {
  hint = tear_hint(Counter(orchard()))
  var sheets = Drawer(), hinted = Progress {}
  expect changes.apply(edit hinted, hint, orchard())
  for number in 0..=1095 {
    for _ in 0..=number % 3 {
      expect play(edit sheets, "{number}", orchard(), hint, OldSave {})
    }
  }

  sheets = Drawer()
  for number in 0..=1095 {
    read(edit sheets, "{number}", OldSave {})
    expect sheets.find("{number}") == Progress { ..hinted, red_lines_paid_for: number % 3 + 1 }
  }

  (reads, writes) = (Storage.get.calls.size, Storage.set.calls.size)
  expect play(edit sheets, "0", orchard(), hint, OldSave {})
  expect Storage.get.calls[reads..].all(call => call.args.key == key_of("0"))
  expect Storage.set.calls[writes..].map(call => call.args.key) == [key_of("0")]
}
