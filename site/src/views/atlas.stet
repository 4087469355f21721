// The screen with the two maps at full size, and what they show.
import ../desk
import ../map/matchup { Chart, Matchup }
import ../paint/map_plate { Band }
import ../paint/pen { percent_across }
import ../rules/cards { Trick }
import ../rules/plate { Crowding }
import ../rules/spot { spots }
import ../show
import ../storage/shelf
import ./breakdown { Breakdown, RegionTable }
import ./keepsakes { Keepsakes }
import ./logbooks { LogbookButton }
import ./map_canvas { MapCanvas, MapCaption }
import ./notices { Notices }

pub view Atlas() {
  var crowding: Crowding? = none
  var rival_id = ""
  var trick = Trick.one_card

  // A rival that has since been deleted, or opened, gives way to the open logbook's two tricks.
  live others = shelf.books.filter(book => book.id != desk.book.id)
  live rival = @others.first_where(book => book.id == @rival_id)
  live matchup: Matchup = match @rival {
    some(book) => :players(desk.book.player(), book.player(), @trick)
    none => :tricks(desk.book.player())
  }

  // Taken apart in one line, the charts would be worked out once for each name.
  live charts = @matchup.charts(@crowding)
  live (left, right) = @charts
  live summary = @matchup.summary(@crowding)

  <div class="atlas">
    <div class="toolbar">
      <LogbookButton/>
      if not @others.is_empty() {
        <select aria-label="Compare with" value={@rival?.id else ""} on.change={@rival_id = value}>
          <option value="">"My own two tricks"</option>
          for book in @others { <option value={book.id}>"Against {book.name}"</option> }
        </select>
      }
      if @rival is not none { <TrickChoice trick={edit @trick}/> }
    </div>
    <Notices/>
    <header>
      <h2>{@summary.headline}</h2>
      <p>{@summary.detail}</p>
    </header>
    <div class="maps">
      <LargeMap chart={@left}/>
      <div class="key">
        <button class="primary" autofocus on.click={show.open(:theater)}>"On with the show"</button>
        <CrowdingChoice crowding={edit @crowding}/>
        <Legend matchup={@matchup}/>
      </div>
      <LargeMap chart={@right}/>
    </div>
    <Breakdown matchup={@matchup} left={@left} right={@right}/>
    <RegionTable matchup={@matchup} left={@left.survey} right={@right.survey}/>
    <Keepsakes
      matchup={@matchup}
      is_blank={@left.survey.tallies.is_empty() and @right.survey.tallies.is_empty()}
      crowding={@crowding}
    />
  </div>
}

view TrickChoice(edit trick: Trick) {
  <div class="choices" role="group" aria-label="Trick">
    for choice in Trick.all {
      <button class="small" aria-pressed={@trick == choice} on.click={@trick = choice}>
        {choice.label}
      </button>
    }
  </div>
}

view CrowdingChoice(edit crowding: Crowding?) {
  <div>
    <p class="eyebrow">"Crowding"</p>
    <div class="choices" role="group" aria-label="Crowding">
      <button class="small" aria-pressed={@crowding is none} on.click={@crowding = none}>
        "All"
      </button>
      for choice in Crowding.all {
        <button
          class="small"
          aria-pressed={@crowding == choice}
          data-tip="Only the trials with {choice.detail}"
          on.click={@crowding = choice}
        >
          {choice.label}
        </button>
      }
    </div>
  </div>
}

view LargeMap(chart: Chart) {
  <figure data-trick={chart.trick.name}>
    <div class="dish">
      <MapCanvas
        label={chart.label}
        trick={chart.trick}
        survey={chart.survey}
        baseline={chart.baseline}
      />
      for spot in spots key spot.label() {
        <span
          class="region"
          style.left="{percent_across(spot.position().x)}%"
          style.top="{percent_across(spot.position().y)}%"
          data-tip="{spot.label()}: {chart.survey.at(spot).describe()}"
        ></span>
      }
    </div>
    <MapCaption label={chart.label} survey={chart.survey}/>
  </figure>
}

view Legend(matchup: Matchup) {
  <div class="legend">
    <p class="eyebrow">"Wobbles caught"</p>
    <div class="ramp" aria-hidden="true">
      for band in Band.all { <i style.background-color={band.color}></i> }
    </div>
    <p class="ends"><span>"None"</span><span>"Half"</span><span>"All"</span></p>
    <ul>
      if matchup is :players(open, _, _) {
        <li><i class="reach"></i>"Reach: the blue side, where at least half are caught"</li>
        if matchup.traces_first() {
          <li><i class="baseline"></i>"{open.name}'s reach, for comparison"</li>
        }
      } else {
        <li><i class="reach"></i>"Your reach: the blue side, where you catch at least half"</li>
        <li><i class="baseline"></i>"Your one-card reach, for comparison"</li>
      }
      <li><i class="bare"></i>"Bare china is untested"</li>
      <li><i class="sounding"></i>"A bigger dot has more trials"</li>
    </ul>
  </div>
}
