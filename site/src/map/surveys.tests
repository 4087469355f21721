// One-card surveys for the other tests to build on.
import ../rules/samples { tallying }
import ../rules/spot { spots }
import ../rules/survey { Scope, Survey }
import ../rules/trial { Attempt }

pub fn survey_of(attempts: [Attempt]) -> Survey { Survey.of(attempts, Scope { trick: :one_card }) }

pub fn everywhere(caught: Size, missed: Size) -> Survey {
  survey_of(spots.flat_map(spot => tallying(spot, caught, missed)))
}
