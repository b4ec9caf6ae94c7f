import widgets/combobox { Combobox }
import ../countries
import ../rules/trips { Country }

// A field that offers countries as their names are typed.
pub view CountryField(edit text: Text, on.choose: Country, ...input) {
  <Combobox
    mode={:auto_highlight}
    text={@text}
    options={countries.search(@text)}
    on.input={@text = value}
    on.pick={on.choose(value)}
    ...
  >
    view row(country) { {countries.name_of(country)} }
  </Combobox>
}
