// What the page draws: the past turn that's being looked back at, or else the present.
import ./draft
import ./looking_back
import ./present

// The first turn is 0, and this is 24 at the harvest.
pub live turn = looking_back.past?.turn else present.turn

pub live outlook = looking_back.past?.outlook else present.outlook
pub live purses = looking_back.past?.purses else present.settled_game.purses

// The land whose tax the small maps count.
pub live forecast_land = looking_back.past?.outlook.land else draft.land_if_claimed

// The fields of a past word, or of the one that's being spelled.
pub live chain = looking_back.choice?.fields
  else if present.is_players_turn { draft.fields } else { present.rival_fields }

pub live is_paying = not looking_back.is_open and (present.playback?.is_paying else false)
