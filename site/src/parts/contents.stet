// The manual's chapters, and links between them.

pub table Chapter | mark: Str | title: Str {
  verdict         | "§"       | "The verdict"
  star            | "1"       | "The star"
  mirror          | "2"       | "Finding mid-eclipse"
  clocks          | "3"       | "Clocks and light time"
  cycles          | "4"       | "Counting cycles"
  periods         | "5"       | "Steady or changing"
  coming          | "6"       | "Coming eclipses"
  approximations  | "A"       | "Approximations"
}

pub view Link(to: Chapter, children: view(), ...a) {<a href="?chapter={to.name}" ...>children()</a>}

pub view Heading(of: Chapter, children: view()) {
  <hgroup>
    <p class="eyebrow">
      if of.mark == "A" { "Appendix" } else { "Chapter {of.mark}" }
    </p>
    <h1>{of.title}</h1>
    <p class="lede">children()</p>
  </hgroup>
}
