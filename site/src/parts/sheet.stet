// Draws a division on squared paper.
import ../rules/division { Problem }
import ../rules/layout { Layout, Squares, lay_out }
import ../rules/work { Line }

// `spotlight` is the step whose number is highlighted. The children are drawn on the same squares.
pub view Sheet(
  layout: Layout,
  problem: Problem,
  lines: [Line],
  spotlight: Int? = none,
  children: view() = view() {},
) {
  live paper = lay_out(layout, problem, lines)

  <div
    class="sheet sheet-{layout.name}"
    role="group"
    aria-label="{problem.dividend} ÷ {problem.divisor}"
    style.--rows="{@paper.rows}"
    style.--columns="{@paper.columns}"
  >
    if spotlight is some(index) and @paper.partials.get(index) is some(partial) {
      <OnSquares class="spotlight" at={partial}/>
    }
    for writing in @paper.writings key (writing.at.row, writing.at.last) {
      <OnSquares class="writing writing-{writing.role.name}" at={writing.at}>
        <Figures text={writing.text}/>
      </OnSquares>
      if layout == :corner and writing.role == :divisor {
        width = @paper.columns - writing.at.first()
        <OnSquares class="corner" at={Squares { row: 0, last: @paper.columns - 1, width }}/>
      }
    }
    children()
  </div>
}

pub view OnSquares(at: Squares, children: view() = view() {}, ...div) {
  <div style.grid-row="{at.row + 1}" style.grid-column="{at.first() + 1} / span {at.width}" ...>
    children()
  </div>
}

pub view Figures(text: Str) {
  for i, figure in text.chars.list() key i { <span class="figure">"{figure}"</span> }
}
