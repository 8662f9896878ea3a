// The frame of the manual: its contents, the choice of star, and the chapter that's open.
import icons { Icon }
import router
import widgets/dialog
import widgets/toasts
import ./chapters/approximations { Approximations }
import ./chapters/catalog { CatalogChapter }
import ./chapters/clocks { ClocksChapter }
import ./chapters/coming { ComingChapter }
import ./chapters/counting { CountingChapter }
import ./chapters/findings { Findings }
import ./chapters/nights { NightsChapter }
import ./chapters/periods { PeriodsChapter }
import ./desk
import ./notebook/draft { Draft }
import ./notebook/star { Star }
import ./parts/contents { Chapter, Link }
import ./parts/star_form { StarForm }
import ./parts/working { WorkingSheet }

view Page(chapter: Chapter = :verdict) at "/" {
  var is_adding = false

  <title>"{chapter.title} · Eclipse Timing Workbench"</title>
  <div class="manual" id="top">
    <Spine chapter={chapter} on.add={@is_adding = true}/>
    // Half-filled forms belong to one star, so another star starts the chapter afresh.
    <main key={desk.volume.id}>
      if desk.is_unreadable {
        <p class="caution">"What was saved here can't be read, so only the teaching stars show."</p>
      }
      match chapter {
        :verdict => <Findings/>
        :star => <CatalogChapter/>
        :mirror => <NightsChapter/>
        :clocks => <ClocksChapter/>
        :cycles => <CountingChapter/>
        :periods => <PeriodsChapter/>
        :coming => <ComingChapter/>
        :approximations => <Approximations/>
      }
      if Chapter.all.get(Int(chapter) + 1) is some(next) {
        <footer><Link to={next}>"Next: {next.title} →"</Link></footer>
      }
    </main>
    if @is_adding {
      <StarForm
        title="A new star"
        start={Draft {}}
        on.save={
          desk.add(Star { name: value.0, catalog: value.1 })
          router.push("?chapter=star")
        }
        on.close={@is_adding = false}
      />
    }
    <WorkingSheet/>
    <dialog.ConfirmDialog/>
    <toasts.ToastList/>
  </div>
}

view Spine(chapter: Chapter, on.add) {
  <header class="spine dark">
    <p class="masthead">
      <svg viewBox="0 0 48 32" aria-hidden="true">
        <circle cx="19" cy="16" r="14"/><circle cx="31" cy="18" r="11"/>
      </svg>
      "Eclipse Timing Workbench"
    </p>
    <div class="picker">
      <select aria-label="Star" value={desk.volume.id} on.change={desk.open(value)}>
        for volume in desk.volumes { <option value="{volume.id}">{volume.star.name}</option> }
      </select>
      <button on.click={on.add()}><Icon name={icons.plus}/>"New star"</button>
    </div>
    <nav aria-label="Chapters">
      for entry in Chapter.all {
        <Link to={entry} aria-current={if entry == chapter { "page" }}>
          <span aria-hidden="true">{entry.mark}</span>{entry.title}
          if entry == :cycles and desk.conclusion == :count_in_doubt {
            <span aria-hidden="true">"?"</span>
          }
        </Link>
      }
    </nav>
    <p class="hint">
      "Any "<u>"underlined"</u>" number opens into its formula, with your figures filled in."
    </p>
    <div class="history">
      <button class="ghost small" disabled={not desk.can_undo} on.click={desk.step_back()}>
        <Icon name={icons.undo_2}/>"Undo"
      </button>
      <button class="ghost small" disabled={not desk.can_redo} on.click={desk.step_forward()}>
        <Icon name={icons.redo_2}/>"Redo"
      </button>
    </div>
  </header>
}
