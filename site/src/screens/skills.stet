// The combinations of skills and conditions, and which of them are still to be met.
import fields
import icons { Icon }
import extra/data_table { column }
import widgets/tabs
import ../logbook
import ../parts/combination_dialog { CombinationDialog }
import ../parts/condition_icon { ConditionIcon }
import ../parts/words
import ../rules/conditions { Condition, go_together }
import ../rules/experience { Standing, combinations, count_combinations, pair_standing }
import ../rules/profile { Profile }

// Between them, the grids have each combination once.
table Grid   | label: Str {
  maneuvers  | "Maneuvers"
  by_road    | "By road"
  roads      | "Roads"
  conditions | "Conditions"
}

fn Grid.rows(self) -> List<Condition> {
  Condition.all.filter(it => match self {
    :maneuvers | :by_road => it.kind == :maneuver
    :roads => it.kind == :road
    :conditions => it.kind is :weather | :traffic
  })
}

fn Grid.columns(self) -> List<Condition> {
  Condition.all.filter(it => match self {
    :maneuvers | :roads => it.kind is :light | :weather | :traffic
    :by_road => it.kind == :road
    :conditions => it.kind is :light | :traffic
  })
}

data Row { skill: Condition }
Row is fields.Fields

pub view Skills(profile: Profile) {
  var grid = Grid.maneuvers
  var opened: List<Condition>? = none

  <main class="flow">
    <hgroup>
      <h1>"Skills"</h1>
      <p>"Parking in the sun isn't parking in the rain. Pick a square to plan a drive for it."</p>
    </hgroup>
    <ul class="legend">
      for standing in Standing.all.reversed() {
        <li>
          <span class="square {standing.name}"><Mark standing={standing}/></span>
          <strong>{count_combinations(logbook.lines, standing)}</strong>
          {standing.label.lower_ascii()}
        </li>
      }
    </ul>
    <div class="panel">
      <tabs.Tabs
        id="grids"
        aria-label="Kinds of combination"
        items={Grid.all}
        selected={@grid}
        on.select={@grid = value}
      >
        view label(item) { {item.label} }
      </tabs.Tabs>
      <tabs.Panel id="grids">
        <Matrix key={@grid} grid={@grid} on.pick={@opened = value}/>
      </tabs.Panel>
    </div>
    if @opened is some(pair) {
      <CombinationDialog pair={pair} profile={profile} on.close={@opened = none}/>
    }
  </main>
}

view Matrix(grid: Grid, on.pick: List<Condition>) {
  live columns = [column("skill", "Skill", sortable: false)]
    + grid.columns().map(it => column(it.name, it.label, has_data: false))
  live table =
    data_table.table(grid.rows().map(skill => Row { skill }), row => row.skill.name, @columns)

  <div class="matrix">
    <data_table.Table table={@table} label={grid.label} cards={false} class="pin-first">
      view cell(row, field) {
        if Condition.from_name(field) is some(other) {
          <Square skill={row.skill} other={other} on.pick={on.pick([row.skill, other])}/>
        } else {
          <span class="skill"><ConditionIcon condition={row.skill}/>{row.skill.label}</span>
        }
      }
    </data_table.Table>
  </div>
}

view Square(skill: Condition, other: Condition, on.pick) {
  live standing = pair_standing(logbook.lines, skill, other)

  if go_together(skill, other) {
    <button
      class="plain square {@standing.name}"
      aria-label="{words.combination([skill, other])}: {@standing.label}"
      on.click={on.pick()}
    >
      <Mark standing={@standing}/>
    </button>
  } else {
    <span class="sr-only">"Doesn't apply"</span>
  }
}

view Mark(standing: Standing) {
  if standing == :managed { <Icon name={icons.check}/> }
  if standing == :needs_help { <Icon name={icons.hand}/> }
}
