import widgets/combobox
import ../countries
import ../rules/trips { Country }

// Gives a country a row, so that a trip can be drawn there.
pub view AddCountry(on.pick: Country) {
  var typed = ""

  <combobox.Combobox
    aria-label="Add a country"
    placeholder="+ Add a country"
    mode={:auto_highlight}
    text={@typed}
    options={countries.search(@typed)}
    on.input={@typed = value}
    on.pick={
      @typed = ""
      on.pick(value)
    }
  >
    view row(country) { {countries.name_of(country)} }
  </combobox.Combobox>
}
