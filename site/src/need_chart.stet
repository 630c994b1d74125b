// Drawings of how much of each month's need is covered.
import locale
import ../../share/months
import ../../share/valuation { Estimate }
import ../../src/plan { MonthNeed }
import ./words

// Any amount above 0 is given some height, so that a small gift can still be seen.
fn percent(part: Int, whole: Int) -> Int { (part * 100).ceil_div(whole) }

pub view CoverageStrip(outlook: List<MonthNeed>) {
  <ol class="chart strip" aria-label="Need covered, by month">
    for month in outlook {
      covered = month.need - month.uncovered
      label =
        "{words.month(month.month)}: {covered.with_commas()} of {month.need.with_commas()} covered"
      <li aria-label={label} data-tip={label}>
        <div class="bar">
          <div class="own" style.height="{percent(covered, month.need)}%"></div>
        </div>
        <span>{words.month_name(month.month).first_bytes(1)}</span>
      </li>
    }
  </ol>
}

// Shows where one gift falls among the others. Both arguments begin at the same month.
pub view GiftChart(outlook: List<MonthNeed>, estimate: Estimate) {
  live shown = outlook[..min(outlook.size, months_to_show(estimate))].list()
  live tallest = @shown.map(it => Int(it.need)).max() else 1

  <figure>
    <ol class="chart gift-chart" aria-label="Use of this gift, by month" tabindex="0">
      for i, month in @shown {
        <GiftBar month={month} used={estimate.uses.get(i)} tallest={@tallest} is_first={i == 0}/>
      }
    </ol>
    <figcaption>
      <span><i class="own"></i>"This gift"</span>
      <span><i class="others"></i>"Other gifts"</span>
      <span><i class="to-buy"></i>"Still to buy"</span>
      if estimate.uses.size < @shown.size { <span><i class="late"></i>"After its date"</span> }
    </figcaption>
  </figure>
}

// That's a year, or else for as long as any of the gift is on the shelf.
fn months_to_show(estimate: Estimate) -> Int {
  last_used = estimate.uses.find_last_where(it => it > 0) else 0
  max(12, if estimate.unused > 0 { estimate.uses.size } else { last_used + 1 })
}

// `used` is none after the gift's use-by month.
view GiftBar(month: MonthNeed, used: Int?, tallest: Int, is_first: Bool) {
  live own = used else 0
  live others = month.need - month.uncovered
  live label = "{words.month(month.month)}: {@own.with_commas()} from this gift, {@others.with_commas()} from others, {(month.uncovered - @own).with_commas()} to buy"

  <li aria-label={@label} data-tip={@label}>
    <b>
      if @own > 0 { {locale.compact(@own)} }
    </b>
    <div class="track">
      <div class="bar" class.late={used is none} style.height="{percent(month.need, tallest)}%">
        <div class="others" style.height="{percent(@others, month.need)}%"></div>
        <div class="own" style.height="{percent(@own, month.need)}%"></div>
      </div>
    </div>
    <span>{words.month_name(month.month)}</span>
    if is_first or months.in_year(month.month) == 1 { <span>"{months.year(month.month)}"</span> }
  </li>
}
