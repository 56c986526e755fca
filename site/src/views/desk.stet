// The tabs under the timeline.
import widgets/tabs
import ../state/project
import ./family_panel { FamilyPanel }
import ./photos_panel { PhotosPanel }
import ./swaps_panel { SwapsPanel }
import ./times_panel { TimesPanel }

table Drawer | label: Str {
  swaps      | "Swaps"
  times      | "Screen time"
  photos     | "Photos"
  family     | "Family"
}

var drawer = Drawer.swaps

live is_family_empty = project.settled.family.households.is_empty()

task begin_with_the_family {
  restart on @is_family_empty

  if @is_family_empty { @drawer = :family }
}

pub view Desk() {
  <div class="desk">
    <tabs.Tabs
      id="desk"
      aria-label="Lists"
      items={Drawer.all}
      selected={@drawer}
      on.select={@drawer = value}
    >
      view label(choice) { {choice.label} }
    </tabs.Tabs>
    <tabs.Panel id="desk" class="drawer">
      match @drawer {
        :swaps => <SwapsPanel/>
        :times => <TimesPanel/>
        :photos => <PhotosPanel/>
        :family => <FamilyPanel/>
      }
    </tabs.Panel>
  </div>
}
