"""Logbooks for the scripts to start from, in the form that the page saves."""
import json

DIRECTIONS = "top top_right right bottom_right bottom bottom_left left top_left".split()
SPOTS = [{"ring": ring, "direction": way} for ring in ("inner", "middle", "outer") for way in DIRECTIONS]


def attempts(trick, crowding, spots, catches, tilt=36):
    """One trial with the right suit at each spot, of which the first few are caught."""
    hand = {"suit": "heart", "decoy": "spade", "place": "second"}
    trial = {"crowding": crowding, "trick": trick, "hand": hand, "tilt": tilt, "is_rehearsal": False}
    return [
        {"trial": {**trial, "spot": spot}, "suit": "heart", "sighting": {"at": spot} if i < catches else "unseen"}
        for i, spot in enumerate(spots)
    ]


def acts(count, tilt=36):
    tricks = ["one_card", "three_cards", "three_cards", "one_card"]
    return [
        it for act in range(count) for it in attempts(tricks[act % 4], "alone", (SPOTS * 2)[act % 24:][:16], 8, tilt)
    ]


def logbook(attempts):
    """The saved text of a logbook that has rehearsed, and has these trials."""
    tilt_step = [36, 26, 19, 14, 10, 7, 5, 3].index(attempts[0]["trial"]["tilt"])
    return json.dumps({"rehearsed": 8, "tilt_step": tilt_step, "attempts": attempts}, separators=(",", ":"))
