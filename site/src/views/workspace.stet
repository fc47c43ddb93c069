// The tabs that share the main part of the window.
import icons { Icon }
import widgets/tabs
import ../state
import ./columns { Columns }
import ./pair_list { PairList }
import ./ranking_table { RankingTable }
import ./route_plan { RoutePlan }
import ./times_grid { Times }

table Tab | label: Str    | icon: icons.Drawing {
  board   | "Board"       | icons.square_kanban
  ranking | "Ranking"     | icons.list_ordered
  pairs   | "Pairs"       | icons.link
  route   | "Route"       | icons.route
  times   | "Scene times" | icons.timer
}

pub view Workspace() {
  var selected = Tab.board

  <main>
    if state.is_unreadable {
      <p class="alert warning" role="alert">
        "The board that's saved in this browser couldn't be read, so this is the sample. You can download the unreadable one from the More menu."
      </p>
    }
    <tabs.Tabs
      id="views"
      aria-label="Views"
      items={Tab.all}
      selected={@selected}
      on.select={@selected = value}
    >
      view label(tab) { <Icon name={tab.icon}/> {tab.label} }
    </tabs.Tabs>
    <tabs.Panel id="views" class="panel">
      match @selected {
        :board => <Columns/>
        :ranking => <RankingTable/>
        :pairs => <PairList/>
        :route => <RoutePlan/>
        :times => <Times/>
      }
    </tabs.Panel>
  </main>
}
