// What several chapters show of the cycle counts: their doubts, and the button that picks one.
import ../analysis/doubt
import ../desk
import ../notebook/star { Letter }
import ./contents { Link }
import ./working { Value }

pub view UseCount(letter: Letter, ...button) {
  <button on.click={desk.change(it => it.adopted = letter)} ...>"Use count {letter.label}"</button>
}

pub view EpochDoubt() {
  if desk.found.epoch_gap is some(gap)
      and (doubt.has_second_choice(gap) or doubt.is_off_beat(gap)) {
    <p class="caution">
      "The nearest timing is "<Value of={gap.span} error={gap.spread}/>
      " from the starting epoch, and that count is doubtful. So every O−C may be out by the same "
      "number of whole periods. That changes no fitted period or prediction."
    </p>
  }
}

// For the chapters whose results depend on the count.
pub view CountDoubt() {
  if desk.conclusion == :count_in_doubt {
    <p class="caution">
      "These results use count {desk.found.adopted.letter.label}, which is in doubt, and their "
      "uncertainties don't allow for that. "
      <Link to={:cycles}>"Compare the rival counts."</Link>
    </p>
  }
}
