// Which two maps are shown side by side. The page, its figures and the poster all go by this.
import ../rules/cards { Trick }
import ../rules/names { Player }
import ../rules/plate { Crowding }
import ../rules/survey { Scope, Survey }
import ../rules/trial { Attempt }
import ./findings { Summary, have_different_tilts, summarize, summarize_match }

pub type Matchup = tricks(open: Player) | players(open: Player, rival: Player, trick: Trick)

// Whose trials one of the two maps is made from, and with which trick.
pub data Side { label: Text, trick: Trick, attempts: List<Attempt> }

// One of the two maps, ready to paint. The reach of its `baseline` is traced on it.
pub data Chart { label: Text, trick: Trick, survey: Survey, baseline: Survey? = none }

pub fn Matchup.sides(self) -> (Side, Side) {
  claim match self {
    :tricks(open) => result
      == (
        Side { label: "One card", trick: :one_card, attempts: open.logbook.attempts },
        Side { label: "Three cards", trick: :three_cards, attempts: open.logbook.attempts },
      )
    :players(open, rival, trick) => result
      == (
        Side { label: open.name.text(), trick, attempts: open.logbook.attempts },
        Side { label: rival.name.text(), trick, attempts: rival.logbook.attempts },
      )
  }

  match self {
    :tricks(open) => (side_for(:one_card, open), side_for(:three_cards, open))
    :players(open, rival, trick) => (side_of(open, trick), side_of(rival, trick))
  }
}

fn side_for(trick: Trick, player: Player) -> Side {
  Side { ..side_of(player, trick), label: trick.label }
}

fn side_of(player: Player, trick: Trick) -> Side {
  Side { label: player.name.text(), trick, attempts: player.logbook.attempts }
}

// With no crowding, the maps are about all three kinds together.
pub fn Matchup.charts(self, crowding: Crowding?) -> (Chart, Chart) {
  (left, right) = @sides()
  first = left.chart(crowding)
  baseline: Survey? = if @traces_first() { first.survey } else { none }
  (first, Chart { ..right.chart(crowding), baseline })
}

fn Side.chart(self, crowding: Crowding?) -> Chart {
  survey = Survey.of(@attempts, Scope { trick: @trick, crowding })
  Chart { label: @label, trick: @trick, survey }
}

pub fn Matchup.summary(self, crowding: Crowding?) -> Summary {
  claim before summarize(first, second) {
    self is :tricks(open)
      and first == Survey.of(open.logbook.attempts, Scope { trick: :one_card, crowding })
      and second == Survey.of(open.logbook.attempts, Scope { trick: :three_cards, crowding })
  }

  claim before summarize_match(one, other, scope) {
    self == :players(one, other, scope.trick) and scope.crowding == crowding
  }

  match self {
    :tricks(_) => {
      (easy, hard) = @charts(crowding)
      summarize(easy.survey, hard.survey)
    }
    :players(open, rival, trick) => summarize_match(open, rival, Scope { trick, crowding })
  }
}

// The first map's reach is traced on the second, unless that would compare different wobbles.
pub fn Matchup.traces_first(self) -> Bool {
  claim if self is :tricks(_) { result }

  :players(open, rival, _) = self else return true
  not have_different_tilts(open.logbook, rival.logbook)
}
