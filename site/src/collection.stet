// The album, which has a place for each issue's stamp.
import ./game
import ./issues { Issue }
import ./stamp { IssueStamp }

pub view Collection() {
  live collected = Issue.all.count(issue => game.album.copies_of(issue) > 0)

  <p class="tally">
    "{@collected} of {Issue.all.size} issues. Clear a sheet to collect its stamp."
  </p>
  <ul>
    for issue in Issue.all {
      copies = game.album.copies_of(issue)
      <li class.collected={copies > 0}>
        <div class="place" role="img" aria-label={if copies > 0 { "Collected" } else { "Missing" }}>
          if copies > 0 { <IssueStamp issue={issue}/> }
        </div>
        <span>
          {issue.title} if copies > 1 { " ×{copies}" }
        </span>
      </li>
    }
  </ul>
}
