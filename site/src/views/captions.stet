// The words that lie over the ocean.
import ../rules/stamps { stamp_count }
import ../saving
import ../voyage

pub view Title() {
  <hgroup class.gone={voyage.depth > 0}>
    <h1>"Down the Water Column"</h1>
    <p>"The hour and the color of your lamp decide who you meet."</p>
  </hgroup>
}

pub view Hint() {
  live met_count = saving.chart.met_count()
  live stamps = voyage.followed.map(species => stamp_count(saving.chart, species))

  task look_around {
    restart on @met_count, voyage.followed, @stamps

    loop {
      voyage.update_hint()
      await sleep(400ms)
    }
  }

  task surface {
    run while voyage.depth == 0

    voyage.update_hint()
  }

  <p class="hint" class.beckoning={voyage.advice == :dive} role="status">{voyage.advice.words()}</p>
}
