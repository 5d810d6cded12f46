// How often home has been found after each number of lifts, over every visit.
import ../journey { most_lifts }
import ../saved

pub view HistoryChart() {
  <figure>
    <figcaption>"Home notes found, in all your concerts"</figcaption>
    <ol class="history">
      for lift_count in 1..=most_lifts {
        tally = saved.history.after(lift_count)
        <li>
          "{tally.found} of {tally.songs} "
          <div class="bar"><div style.height="{tally.percent_found() else 0}%"></div></div>
          {lift_count.with_noun("lift", "lifts")}
        </li>
      }
    </ol>
  </figure>
}
