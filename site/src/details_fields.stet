// The fields for a hire's details, which both starting and editing one use.
import editing { Draft }
import ../../share/details { Details, Region }
import ./layout { Field }

pub view DetailsFields(edit details: Draft<Details>) {
  <fieldset>
    <legend>"What you're hiring"</legend>
    <div class="columns">
      <Field
        label="Machine"
        value={edit @details.machine}
        placeholder="1.7 t mini digger"
        required
      />
      <Field label="Supplier (optional)" value={edit @details.supplier}/>
    </div>
  </fieldset>
  <fieldset>
    <legend>"The supplier's rates, in dollars with GST"</legend>
    <div class="columns">
      <Field
        label="Daily rate"
        hint="Weekends count too."
        inputmode="decimal"
        value={edit @details.rates.daily}
        required
      />
      <Field
        label="Weekly rate"
        hint="For any 7 days in a row."
        inputmode="decimal"
        value={edit @details.rates.weekly}
        required
      />
      <Field
        label="Delivery fee"
        hint="Out and back, each time."
        inputmode="decimal"
        value={edit @details.rates.delivery}
        required
      />
    </div>
  </fieldset>
  <fieldset>
    <legend>"The days that people can choose from"</legend>
    <div class="columns">
      <Field label="First day" type="date" value={edit @details.period.first} required/>
      <Field label="Last day" type="date" value={edit @details.period.last} required/>
      <label>
        "State or territory"
        <select value={edit @details.region}>
          for region in Region.all {
            <option value={region.name}>{region.label}</option>
          }
        </select>
      </label>
    </div>
  </fieldset>
  <Field
    label="How to pay you (optional)"
    hint="A PayID or bank details. Only the builders in this hire see it."
    value={edit @details.pay_to}
  />
  <label>
    "Notes for the group (optional)"
    <textarea
      value={edit @details.notes}
      placeholder="Buckets, fuel, where the key lives…"
    ></textarea>
  </label>
}
