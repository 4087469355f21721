// The counts behind the maps, as bars and as a table.
import fields
import extra/data_table
import ../map/counts { on_ring, percent, suits_named, with_crowding }
import ../map/matchup { Chart, Matchup }
import ../rules/plate { Crowding }
import ../rules/spot { Ring, spots }
import ../rules/survey { Survey, Tally }

// The rings go by the maps, and so by the chosen crowding. The other bars go by all the trials.
pub view Breakdown(matchup: Matchup, left: Chart, right: Chart) {
  live sides = matchup.sides()
  live (left_side, right_side) = @sides
  live names = (@left_side.label, @right_side.label)

  <div class="breakdown">
    <section aria-label="By distance">
      <h3>"By distance"</h3>
      <p>"Wobbles caught on each ring of the maps above."</p>
      for ring in Ring.all {
        <Bars
          label={ring.label}
          names={@names}
          left={on_ring(left.survey, ring)}
          right={on_ring(right.survey, ring)}
        />
      }
    </section>
    <section aria-label="By crowding">
      <h3>"By crowding"</h3>
      <p>"Wobbles caught as the neighbors close in."</p>
      for crowding in Crowding.all {
        <Bars
          label={crowding.label}
          names={@names}
          left={with_crowding(@left_side.attempts, @left_side.trick, crowding)}
          right={with_crowding(@right_side.attempts, @right_side.trick, crowding)}
        />
      }
    </section>
    <section aria-label="At center stage">
      <h3>"At center stage"</h3>
      <p>"Trials with the right suit. Only these reach the maps."</p>
      <Bars
        label="Suits named"
        names={@names}
        left={suits_named(@left_side.attempts, @left_side.trick)}
        right={suits_named(@right_side.attempts, @right_side.trick)}
      />
      <p class="note">
        "The cards are too quick to read from the corner of your eye. So a right suit is good "
        "evidence that you were looking at the middle, and that any wobble you caught, you caught "
        "without looking."
      </p>
    </section>
  </div>
}

view Bars(label: Str, names: (Text, Text), left: Tally, right: Tally) {
  <div class="bars">
    <h4>{label}</h4>
    <Bar name={names.0} tally={left}/>
    <Bar name={names.1} tally={right}/>
  </div>
}

view Bar(name: Str, tally: Tally) {
  <div class="bar">
    <span>{name}</span>
    <div class="track" class.unused={tally.total() == 0}>
      if tally.total() > 0 {
        <i style.width="{percent(tally.caught, tally.total())}%"></i>
      }
    </div>
    <span class="count">{tally.describe()}</span>
  </div>
}

data Row { region: Text, left: Text, right: Text }
Row is fields.Fields

pub view RegionTable(matchup: Matchup, left: Survey, right: Survey) {
  live rows = spots.map(spot => {
    Row { region: spot.label(), left: left.at(spot).describe(), right: right.at(spot).describe() }
  })

  live headings: (Text, Text) = match matchup {
    :tricks(_) => ("Caught with one card", "Caught with three cards")
    :players(open, rival, _) => ("Caught by {open.name}", "Caught by {rival.name}")
  }

  live columns = [
    data_table.column("region", "Region", sortable: false),
    data_table.column("left", @headings.0, sortable: false),
    data_table.column("right", @headings.1, sortable: false),
  ]
  live table = data_table.table(@rows, row => row.region, @columns)

  <details>
    <summary>"Every region, in numbers"</summary>
    <data_table.Table table={@table} label="Regions" cards={false}/>
  </details>
}
