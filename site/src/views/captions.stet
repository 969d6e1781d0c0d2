// The words that lie over the ocean.
import ../logbook
import ../voyage

pub view Title() {
  <hgroup class.gone={voyage.depth > 0}>
    <h1>"Down the Water Column"</h1>
    <p>"The hour and the color of your lamp decide who you meet."</p>
  </hgroup>
}

pub view Hint() {
  task look_around {
    restart on logbook.entries.met_count()

    loop {
      voyage.update_hint()
      await sleep(400ms)
    }
  }

  task surface {
    run while voyage.depth == 0

    voyage.update_hint()
  }

  <p class="hint" class.beckoning={voyage.advice == :dive} role="status">{voyage.advice.words()}</p>
}
