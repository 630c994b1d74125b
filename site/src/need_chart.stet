// Drawings of how much of each month's need is covered.
import locale
import page
import widgets/list_keys
import ../../share/amounts { Units }
import ../../share/months
import ../../share/outlook { MonthNeed }
import ./words

// Any amount above 0 is given some height, so that a small gift can still be seen.
fn percent(part: Int, whole: Int) -> Int { (part * 100).ceil_div(whole) }

// A row of bars, each with its figures in a tooltip. Tab stops at one bar, and the arrows move on.
view Bars(figures: List<Text>, bar: view(Size), ...ol) {
  var id = page.uuid()
  var visited: Size = 0
  live current: Size = if @visited < figures.size { @visited } else { 0 }

  <ol
    ...
    on.keydown={
      if event.alt or event.meta { return }  // With an arrow, those are Back and Forward.
      move = list_keys.move_for(event.key, :row) else return
      next = list_keys.item_after(move, @current, figures.size, :stop, _ => true) else return
      event.prevent_default()
      Window.focus("bar-{@id}-{next}")
    }
  >
    for i, text in figures key i {
      <li
        id="bar-{@id}-{i}"
        tabindex={if i == @current { 0 } else { -1 }}
        aria-label={text}
        data-tip={text}
        on.focus={@visited = i}
      >
        bar(i)
      </li>
    }
  </ol>
}

fn covered(month: MonthNeed) -> Int { month.need - month.uncovered }

pub view CoverageStrip(outlook: List<MonthNeed>) {
  live figures = outlook.map(it => {
    "{words.month(it.month)}: {covered(it).with_commas()} of {it.need.with_commas()} covered"
  })

  <Bars class="chart strip" aria-label="Need covered, by month" figures={@figures}>
    view bar(i) {
      month = outlook[i]
      <div class="bar">
        <div class="own" style.height="{percent(covered(month), month.need)}%"></div>
      </div>
      <span>{words.month_name(month.month).first_bytes(1)}</span>
    }
  </Bars>
}

// Shows where one gift falls among the others. Both lists begin at the same month.
pub view GiftChart(outlook: List<MonthNeed>, uses: List<Units>, has_left_over: Bool) {
  live shown = outlook[..min(outlook.size, months_to_show(uses, has_left_over))].list()
  live tallest = @shown.map(it => Int(it.need)).max() else 1
  live figures = List.filled_by(@shown.size, i => gift_figures(@shown[i], uses.get(i) else 0))

  <figure>
    <Bars class="chart gift-chart" aria-label="Use of this gift, by month" figures={@figures}>
      view bar(i) {
        <GiftBar month={@shown[i]} used={uses.get(i)} tallest={@tallest} is_first={i == 0}/>
      }
    </Bars>
    <figcaption>
      <span><i class="own"></i>"This gift"</span>
      <span><i class="others"></i>"Other gifts"</span>
      <span><i class="to-buy"></i>"Still to buy"</span>
      if uses.size < @shown.size { <span><i class="late"></i>"After its date"</span> }
    </figcaption>
  </figure>
}

// That's a year, or else for as long as any of the gift is on the shelf.
fn months_to_show(uses: [Units], has_left_over: Bool) -> Int {
  last_used = uses.find_last_where(it => it > 0) else 0
  max(12, if has_left_over { uses.size } else { last_used + 1 })
}

fn gift_figures(month: MonthNeed, own: Int) -> Text {
  "{words.month(month.month)}: {own.with_commas()} from this gift, {covered(month).with_commas()} from others, {(month.uncovered - own).with_commas()} to buy"
}

// `used` is none after the gift's use-by month.
view GiftBar(month: MonthNeed, used: Int?, tallest: Int, is_first: Bool) {
  live own = used else 0

  <b>
    if @own > 0 { {locale.compact(@own)} }
  </b>
  <div class="track">
    <div class="bar" class.late={used is none} style.height="{percent(month.need, tallest)}%">
      <div class="others" style.height="{percent(covered(month), month.need)}%"></div>
      <div class="own" style.height="{percent(@own, month.need)}%"></div>
    </div>
  </div>
  <span>{words.month_name(month.month)}</span>
  if is_first or months.in_year(month.month) == 1 { <span>"{months.year(month.month)}"</span> }
}
