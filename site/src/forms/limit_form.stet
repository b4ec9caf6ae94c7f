// The form for a limit.
import icons
import page { Window }
import widgets/combobox { MultiSelect, Option }
import widgets/menus
import widgets/toasts
import ../countries { schengen_area }
import ../desk
import ../rules/limits { Limit }
import ../rules/trips { Country }
import ../tool { Tool }
import ../words
import ./country_field { CountryField }
import ./editor
import ./frame { Frame }
import ./limit_draft { Draft, draft_of }
import ./mistake { Mistake, overtaken }

pub view LimitForm(original: Limit?) {
  var draft = original.map(limit => draft_of(limit)) else Draft {}
  var seen = original
  var mistake: Mistake? = none

  fn save() {
    limit = @draft.limit(original?.id else desk.new_id()) catch found {
      @mistake = found
      return
    }

    before = copy @seen
    desk.change_traveler(it => it.replace_limit(before, limit)) catch _ {
      (@seen, @mistake) = (desk.traveler?.limit(limit.id), overtaken)
      return
    }

    editor.close()
  }

  <Frame
    title={if original is none { "New limit" } else { "Edit the limit" }}
    mistake={@mistake}
    on.save={save()}
  >
    view extra_buttons() {
      if original is some(limit) {
        <button type="button" class="ghost danger aside" on.click={delete(limit)}>"Delete"</button>
      } else {
        <CopyMenu on.choose={@draft.copy_from(value)}/>
      }
    }
    <label>"Name" <input placeholder="Such as Schengen" value={edit @draft.name}/></label>
    <Where draft={edit @draft}/>
    <HowLong draft={edit @draft}/>
    <fieldset>
      <legend>"Days of travel"</legend>
      <div class="pair">
        <label>
          <input type="checkbox" checked={edit @draft.counts_arrival}/>"Arrival day counts"
        </label>
        <label>
          <input type="checkbox" checked={edit @draft.counts_departure}/>"Departure day counts"
        </label>
      </div>
      <small class="travel-days">
        {words.travel_days(@draft.counts_arrival, @draft.counts_departure)}
      </small>
    </fieldset>
    <div class="pair">
      <label>"Leave by" <input type="date" value={edit @draft.leave_by}/></label>
      <small class="note">"For a visa that expires. Leave it blank otherwise."</small>
    </div>
    <Permits draft={edit @draft}/>
  </Frame>
}

fn delete(limit: Limit) {
  desk.change_traveler(it => it.remove_limit(limit.id))
  editor.close()
  toasts.show("Deleted {limit.name}.")
}

view Where(edit draft: Draft) {
  <fieldset>
    <legend>"Where it applies"</legend>
    if not @draft.is_anywhere {
      <MultiSelect
        aria-label="Countries"
        placeholder="Type a country"
        chosen={options(@draft.countries)}
        options={suggestions(@draft)}
        on.search={@draft.search = value}
        on.change={@draft.countries = value.filter_map(option => Country.of(option.value))}
      />
    }
    <div class="row">
      <label>
        // The field of countries goes, and comes back empty.
        <input type="checkbox" checked={edit @draft.is_anywhere} on.change={@draft.search = ""}/>
        "Anywhere abroad"
      </label>
      if not @draft.is_anywhere {
        <button type="button" class="link end" on.click={@draft.add_countries(schengen_area)}>
          "Add the 29 Schengen countries"
        </button>
      }
    </div>
  </fieldset>
}

fn options(codes: [Country]) -> List<Option> {
  codes.map(code => Option { value: code, label: countries.name_of(code) })
}

// The field leaves out the countries that are chosen, so the code of one of those would pick the
// next match. An option that stands for no country keeps its place, and adds nothing.
fn suggestions(draft: Draft) -> List<Option> {
  var found = options(countries.search(draft.search))
  if countries.coded(draft.search) is some(code) and draft.countries.has(code) {
    found.insert(0, Option { value: "chosen", label: "{countries.name_of(code)} (already chosen)" })
  }

  found
}

view HowLong(edit draft: Draft) {
  <fieldset>
    <legend>"How long"</legend>
    <div class="sentence">
      "At most"
      <input inputmode="numeric" aria-label="Days allowed" value={edit @draft.allowance}/>
      "days"
      <select aria-label="Kind of period" value={edit @draft.kind}>
        <option value="rolling">"in any"</option>
        <option value="yearly">"a year from"</option>
        <option value="each_visit">"each visit"</option>
      </select>
      if @draft.kind == :rolling {
        <input inputmode="numeric" aria-label="Days in the period" value={edit @draft.length}/>
        "days"
      } else if @draft.kind == :yearly {
        <input inputmode="numeric" aria-label="First day of the year" value={edit @draft.day}/>
        <select aria-label="First month of the year" value={edit @draft.month}>
          for month in 1..=12 {
            <option value="{month}">{words.short_month(month)}</option>
          }
        </select>
      }
    </div>
  </fieldset>
}

view Permits(edit draft: Draft) {
  fn add() {
    @draft.add_permit()
    Window.focus("permit-{@draft.permits.size}")
  }

  fn choose(row: Int, country: Country) {
    at = @draft.permits.find_where(permit => permit.row == row) else return
    @draft.permits[at].country = countries.name_of(country)
  }

  fn remove(row: Int) {
    @draft.permits.retain(permit => permit.row != row)
    Window.focus("add-permit")
  }

  <fieldset>
    <legend>"Permits"</legend>
    for i, permit in @draft.permits {
      number = i + 1
      <div class="permit-fields">
        <div>
          <CountryField
            id="permit-{number}"
            aria-label="Country of permit {number}"
            placeholder="Type a country"
            text={edit @draft.permits[i].country}
            on.choose={choose(permit.row, value)}
          />
        </div>
        <Tool
          label="Remove permit {number}"
          icon={icons.x}
          type="button"
          on.click={remove(permit.row)}
        />
        <div class="pair">
          <label>
            "First day"
            <input
              type="date"
              aria-label="First day of permit {number}"
              value={edit @draft.permits[i].first}
            />
          </label>
          <label>
            "Last day"
            <input
              type="date"
              aria-label="Last day of permit {number}"
              value={edit @draft.permits[i].last}
            />
          </label>
        </div>
      </div>
    }
    <div class="row">
      <small class="note">"A permit frees the days in one country."</small>
      <button type="button" id="add-permit" class="link end" on.click={add()}>
        "Add a permit"
      </button>
    </div>
  </fieldset>
}

// Many travelers are under the same limits, which needn't be typed again.
view CopyMenu(on.choose: Limit) {
  live others = desk.travelers.filter(it => it.id != desk.traveler?.id and not it.limits.is_empty())

  if not @others.is_empty() {
    <menus.Menu class="ghost aside">
      view label() { "Copy from…" }
      for traveler in @others {
        for limit in traveler.limits {
          <menus.MenuItem on.click={on.choose(limit)}>
            "{traveler.name}: {limit.name}"
          </menus.MenuItem>
        }
      }
    </menus.Menu>
  }
}
