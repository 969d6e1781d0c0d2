// The words that lie over the ocean.
import ../logbook
import ../rules/advice { Advice, advise }
import ../voyage

pub view Title() {
  <hgroup class.gone={voyage.depth > 2}>
    <h1>"Down the Water Column"</h1>
    <p>"The hour and the color of your lamp decide who you meet."</p>
  </hgroup>
}

pub view Hint() {
  var advice = Advice.dive

  // A new hint stays up long enough to be read, however quickly things change.
  task look_around {
    loop {
      await sleep(400ms)
      latest = advise(voyage.current.ocean.animals, voyage.current.scene, logbook.entries)
      if latest == @advice { continue }
      @advice = latest
      await sleep(2s)
    }
  }

  <p class="hint" class.beckoning={@advice == :dive} role="status">{@advice.words()}</p>
}
