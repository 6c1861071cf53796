#!/usr/bin/env python3
"""Plants a mutation that moves a routine unwarned, and checks that `stet prove` refuses it.

Each one goes in a copy of the project. Run this from anywhere. It takes over a minute.
"""
import shutil
import subprocess
import tempfile
from pathlib import Path

PROJECT = Path(__file__).resolve().parent.parent

# Each edit begins by taking the last dancer out of a cast.
SHORTENED = """
  saved = access.routine_to_recast(db, access.writer(tx), id)
  cast = state.Cast.of(saved.cast[..saved.cast.size - 1]) else fail calls.invalid("It's a solo.")
  division = db.division_for(cast) else fail calls.invalid("Someone has left.")
"""
SAVE = "  db.routines.put(id, state.Routine { ..saved, cast, shown_division: division })\n"
MADE_UP = "Seen.of(Proposal { routine_id: id, cast, division })"


def mutation(name, ending):
    return f"\nexport mutation {name}(edit db: State, edit tx: Tx, id: Text) {{{SHORTENED}{ending}}}\n"


NEW_FILE = """import calls
import server/backend { Tx }
import ./access
import ./state { State }
"""
STATE_METHOD = """
pub fn State.shorten(edit self, id: Str, saved: Routine, cast: Cast, division: Division) {
  @routines.put(id, Routine { ..saved, cast, shown_division: division })
}
"""
BROKEN_RULE, BROKEN_CLAIM = "the ones that a page sent", "never uses Seen.of"

# Each has what it adds to some files, and what the refusal has to mention.
EDITS = {
    "as an export in routines.stet": (
        {"src/routines.stet": mutation("drop_last", SAVE)},
        BROKEN_RULE,
    ),
    "under another name in a new file": (
        {"src/trims.stet": NEW_FILE + mutation("trim", SAVE)},
        BROKEN_RULE,
    ),
    "by a new method of State": (
        {
            "src/state.stet": STATE_METHOD,
            "src/routines.stet": mutation("drop_last", "  db.shorten(id, saved, cast, division)\n"),
        },
        BROKEN_RULE,
    ),
    "with a proposal that it makes up": (
        {"src/routines.stet": mutation("drop_last", f"{SAVE}  db.proposals.put(id, {MADE_UP})\n")},
        BROKEN_CLAIM,
    ),
    "by calling change_cast": (
        {
            "src/routines.stet": mutation(
                "drop_last",
                f"  change_cast(edit db, edit tx, Seen.of(entries.lineup(db, id, saved)), {MADE_UP})\n",
            )
        },
        BROKEN_CLAIM,
    ),
}


def plant(copy, additions):
    for name, text in additions.items():
        with open(copy / name, "a") as file:
            file.write(text)

    if "src/trims.stet" in additions:
        routes = copy / "src/routes.stet"
        text = routes.read_text().replace("import ./scoring\n", "import ./scoring\nimport ./trims\n")
        routes.write_text(text.replace("  scoring.add", "  trims.add_routes(edit router)\n  scoring.add"))


for title, (additions, reason) in EDITS.items():
    with tempfile.TemporaryDirectory() as folder:
        copy = Path(folder) / "project"
        shutil.copytree(PROJECT, copy, ignore=shutil.ignore_patterns(".git", "tmp", "out", "data"))
        plant(copy, additions)
        run = subprocess.run(["stet", "prove"], cwd=copy, capture_output=True, text=True)

    report = run.stdout + run.stderr
    assert run.returncode != 0 and reason in report, f"Not caught {title}:\n{report}"
    print(f"Caught {title}.", flush=True)
