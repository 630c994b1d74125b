// Drawings of how much of each month's need is covered.
import ../../src/plan { MonthNeed }
import ./words

// Any amount above 0 is given some height, so that a small gift can still be seen.
fn percent(part: Int, whole: Int) -> Int { (part * 100).ceil_div(whole) }

pub view CoverageStrip(outlook: List<MonthNeed>) {
  <ol class="chart strip" aria-label="Need covered, by month">
    for month in outlook {
      covered = month.need - month.uncovered
      label = "{words.month(month.month)}: {covered.with_commas()} of {month.need.with_commas()} covered"
      <li aria-label={label} data-tip={label}>
        <div class="bar"><div class="own" style.height="{percent(covered, month.need)}%"></div></div>
        <span>{words.month_name(month.month).first_bytes(1)}</span>
      </li>
    }
  </ol>
}
