// The side of the page where the rules are written.
import widgets/tabs
import ./impact { Impact }
import ./office_hours { OfficeHours }
import ./promises { Promises }
import ./small_print { SmallPrint }

table Chapter | label: Str {
  promises    | "Promises"
  office      | "Office hours"
  small_print | "Small print"
}

var chapter = Chapter.promises

pub view Rulebook(...aside) {
  <aside id="rulebook" class="rulebook" aria-label="Rulebook" ...>
    <tabs.Tabs
      id="chapters"
      aria-label="Chapters"
      items={Chapter.all}
      selected={@chapter}
      on.select={@chapter = value}
    >
      view label(tab) { {tab.label} }
    </tabs.Tabs>
    <tabs.Panel id="chapters" class="rules">
      match @chapter {
        :promises => <Promises/>
        :office => <OfficeHours/>
        :small_print => <SmallPrint/>
      }
    </tabs.Panel>
    <Impact/>
  </aside>
}
