// The three boxes of the step that's being written, drawn on the sheet's squares.
import messages
import ../parts/sheet { Figures, OnSquares }
import ../rules/draft { Part }
import ../rules/layout { Layout, lay_out }
import ../rules/work { Work, part_to_mend }

table Say         | text: Literal? {
  box(part: Part) | `{part, select, digit {Quotient digit} product {Product} other {Remainder}}`
}

Say is translated

pub view Boxes(layout: Layout, work: Work, on.choose: Part, on.enter) {
  live paper = lay_out(layout, work.problem, work.lines)
  live to_mend = work.unmended_slip().map(slip => part_to_mend(slip.difficulty))

  for part in Part.all {
    has_pencil = work.draft.pencil == part
    figures = work.draft.figures(part).map(figure => "{figure}").join("")
    <OnSquares
      class="place place-{part.name}"
      at={@paper.box(work.lines.size, part, work.box_width())}
    >
      <button
        class="plain box"
        class.wrong={@to_mend == part}
        id={if has_pencil { "pencil" }}
        aria-label={"{say(:box(part))} {figures}".trim()}
        aria-current={has_pencil}
        autofocus={has_pencil}
        on.click={on.choose(part)}
        on.focus={if not has_pencil and work.draft.digit is not none { on.choose(part) }}
        on.keydown.enter.prevent={if not event.repeat { on.enter() }}
      >
        <span class="room"></span>
        <Figures text={figures}/>
      </button>
    </OnSquares>
  }
}
