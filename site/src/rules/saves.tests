// Games as the page saved them. They stand for players' saves, so never change one.
import json
import ./diary { Diary }

const won_game_text: [u8] = embed "won_game.json"
const late_trout_text: [u8] = embed "late_trout.json"
const just_in_time_text: [u8] = embed "just_in_time.json"
const too_late_text: [u8] = embed "too_late.json"
const won_in_year_11_text: [u8] = embed "won_in_year_11.json"

// It's year 14, and the last headwater has just got its bed.
pub fn won_game() -> Diary { json.decode<Diary>(won_game_text) }

// It's year 7. Last autumn, trout carried larvae on their way home.
pub fn late_trout() -> Diary { json.decode<Diary>(late_trout_text) }

// It's year 30, and year 29's rides are about to settle the last headwater.
pub fn just_in_time() -> Diary { json.decode<Diary>(just_in_time_text) }

// It's year 30, and the first rides to the last headwater are only now planned.
pub fn too_late() -> Diary { json.decode<Diary>(too_late_text) }

// It's year 11, and the last two headwaters have just got their beds.
pub fn won_in_year_11() -> Diary { json.decode<Diary>(won_in_year_11_text) }
