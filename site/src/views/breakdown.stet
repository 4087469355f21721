// The counts behind the maps, as bars and as a table.
import fields
import extra/data_table
import ../map/findings { on_ring, percent, suits_named, with_crowding }
import ../rules/cards { Trick }
import ../rules/plate { Crowding }
import ../rules/spot { Ring, spots }
import ../rules/survey { Survey, Tally }
import ../show

pub view Breakdown(easy: Survey, hard: Survey) {
  live attempts = show.logbook.attempts

  <div class="breakdown">
    <section aria-label="By distance">
      <h3>"By distance"</h3>
      <p>"Wobbles caught on each ring of the maps above."</p>
      for ring in Ring.all {
        <Bars label={ring.label} easy={on_ring(easy, ring)} hard={on_ring(hard, ring)}/>
      }
    </section>
    <section aria-label="By crowding">
      <h3>"By crowding"</h3>
      <p>"Wobbles caught as the neighbors close in."</p>
      for crowding in Crowding.all {
        <Bars
          label={crowding.label}
          easy={with_crowding(@attempts, :one_card, crowding)}
          hard={with_crowding(@attempts, :three_cards, crowding)}
        />
      }
    </section>
    <section aria-label="At center stage">
      <h3>"At center stage"</h3>
      <p>"Trials with the right suit. Only these reach the maps."</p>
      <Bars
        label="Suits named"
        easy={suits_named(@attempts, :one_card)}
        hard={suits_named(@attempts, :three_cards)}
      />
      <p class="note">
        "The cards are too quick to read from the corner of your eye. So a right suit is good "
        "evidence that you were looking at the middle, and that any wobble you caught, you caught "
        "without looking."
      </p>
    </section>
  </div>
}

view Bars(label: Str, easy: Tally, hard: Tally) {
  <div class="bars">
    <h4>{label}</h4>
    <Bar trick={:one_card} tally={easy}/>
    <Bar trick={:three_cards} tally={hard}/>
  </div>
}

view Bar(trick: Trick, tally: Tally) {
  <div class="bar" data-trick={trick.name}>
    <span>{trick.label}</span>
    <div class="track" class.unused={tally.total() == 0}>
      if tally.total() > 0 {
        <i style.width="{percent(tally.caught, tally.total())}%"></i>
      }
    </div>
    <span class="count">{tally.describe()}</span>
  </div>
}

data Row { region: Text, easy: Text, hard: Text }
Row is fields.Fields

pub view RegionTable(easy: Survey, hard: Survey) {
  live rows = spots.map(spot => {
    Row { region: spot.label(), easy: easy.at(spot).describe(), hard: hard.at(spot).describe() }
  })

  live columns = [
    data_table.column("region", "Region", sortable: false),
    data_table.column("easy", "Caught with one card", sortable: false),
    data_table.column("hard", "Caught with three cards", sortable: false),
  ]
  live table = data_table.table(@rows, row => row.region, @columns)

  <details>
    <summary>"Every region, in numbers"</summary>
    <data_table.Table table={@table} label="Regions" cards={false}/>
  </details>
}
