// The tabs that share the main part of the window.
import icons { Icon }
import widgets/tabs
import ./columns { Columns }
import ./pair_list { PairList }
import ./ranking_table { RankingTable }
import ./route_plan { RoutePlan }
import ./times_grid { Times }

table Tab | label: Str    | icon: icons.Drawing {
  board   | "Board"       | icons.square_kanban
  ranking | "Ranking"     | icons.list_ordered
  pairs   | "Pairs"       | icons.link
  route   | "Route"       | icons.route
  times   | "Scene times" | icons.timer
}

pub view Workspace() {
  var selected = Tab.board

  <main>
    <tabs.Tabs
      id="views"
      aria-label="Views"
      items={Tab.all}
      selected={@selected}
      on.select={@selected = value}
    >
      view label(tab) { <Icon name={tab.icon}/> {tab.label} }
    </tabs.Tabs>
    <tabs.Panel id="views" class="panel">
      match @selected {
        :board => <Columns/>
        :ranking => <RankingTable/>
        :pairs => <PairList/>
        :route => <RoutePlan/>
        :times => <Times/>
      }
    </tabs.Panel>
  </main>
}
