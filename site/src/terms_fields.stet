// The fields that a donor's two forms share. A new one goes inside `Guarded`, and its name ends
// with the guard's suffix. renaming.stet says why.
import editing { Draft }
import ../../share/months
import ../../share/outlook { MonthNeed }
import ../../src/offer { Terms }
import ./layout { Field }
import ./renaming { Guarded, renaming_guard }
import ./words

pub view TermsFields(
  edit terms: Draft<Terms>,
  outlook: List<MonthNeed>,
  unit: Str,
  guard: renaming_guard,
) {
  <Guarded guard={guard}>
    <Field
      label="How many {unit}"
      name="quantity-{guard.suffix}"
      inputmode="numeric"
      value={edit @terms.quantity}
      required
    />
    <div>
      <label>
        "Use by the end of"
        <select
          aria-label="Use by the end of"
          name="use_by-{guard.suffix}"
          value={edit @terms.use_by}
          required
        >
          <option value="">"Choose a month"</option>
          if @terms.use_by.value() is some(given) and outlook.all(it => it.month > given) {
            <option value="{given}">"{words.month(given)} (too soon)"</option>
          }
          for choice in outlook[..months.horizon] {
            <option value="{choice.month}">{words.month(choice.month)}</option>
          }
        </select>
        <small>
          "We could start on it next month. If it keeps for years, choose the last month. {words.short_dates_welcome}"
        </small>
      </label>
    </div>
    <Field
      label="Collection cost ($)"
      hint="What we'd pay to fetch it, or 0 if you'll deliver."
      inputmode="decimal"
      name="collection_cost-{guard.suffix}"
      value={edit @terms.collection_cost}
    />
    <label>
      "Anything else we should know (optional)"
      <textarea
        name="note-{guard.suffix}"
        value={edit @terms.note}
        placeholder="Its brand and condition, and where to collect it"
      ></textarea>
    </label>
  </Guarded>
}
