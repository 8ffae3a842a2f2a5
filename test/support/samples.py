"""Comparisons for the scripts to send. Each is a request's fields, without its type and id."""
import json
import pathlib


def comparison(
    calls,
    rosters,
    skills=("tech",),
    interval_minutes=1,
    handle_seconds=240,
    patience_seconds=120,
    share=0.8,
    **fields,
):
    """Each skill gets these calls, and the team `desk` has them all, unless `fields` has teams."""
    line = {"calls": calls, "handle_seconds": handle_seconds, "patience_seconds": patience_seconds}
    demand = [{"skill": skill, **line} for skill in skills]
    return {
        "forecast": {"interval_minutes": interval_minutes, "demand": demand},
        "teams": [{"name": "desk", "skills": list(skills)}],
        "rosters": rosters,
        "target": {"share": share, "within_seconds": 20},
        **fields,
    }


def names(count):
    return [str(n) for n in range(count)]


def shift(agents, start_minute, end_minute, team="desk"):
    return {"team": team, "agents": agents, "start_minute": start_minute, "end_minute": end_minute}


def headcount_roster(name, agents, teams=("desk",)):
    return {"name": name, "headcounts": [{"team": team, "agents": agents} for team in teams]}


def skill_targets(skills, share, within_seconds):
    return [{"skill": skill, "share": share, "within_seconds": within_seconds} for skill in skills]


def morning(**fields):
    """README.md's first example."""
    request = json.loads((pathlib.Path(__file__).parents[2] / "examples/morning.json").read_text())
    del request["type"], request["id"]
    return {**request, **fields}


def help_desk(calls, agent_counts, **options):
    """A day of one-minute intervals, with a roster of one shift for each number of agents."""
    rosters = [{"name": str(n), "shifts": [shift(n, 0, len(calls))]} for n in agent_counts]
    return comparison(calls, rosters, **options)


def largest(**options):
    """Every team has every skill, and the line is nearly 1 MiB."""
    skills = teams = names(64)
    shifts = [shift(160, n, 1440, team=teams[n % 64]) for n in range(125)]
    return comparison(
        [2.7126] * 1440,
        [{"name": name, "shifts": shifts} for name in names(32)],
        skills,
        handle_seconds=3600,
        patience_seconds=600,
        teams=[{"name": team, "skills": skills} for team in teams],
        **options,
    )


def most_numbers(calls_per_minute=170, **options):
    """Nearly all of the line's 1 MiB is headcounts, and each roster has nearly 20,000 stints."""
    teams = names(11)
    return comparison(
        [calls_per_minute] * 1440,
        [headcount_roster(name, [5, 0, 0, 0] * 360, teams) for name in names(32)],
        teams=[{"name": team, "skills": ["tech"]} for team in teams],
        **options,
    )


def detailed(skills, rosters, periods, calls_per_minute=1, handle_seconds=1, max_days=100_000):
    """Every skill has the longest name, and a target that can't be cleared."""
    long_names = [name.ljust(128, "x") for name in names(skills)]
    return comparison(
        [calls_per_minute] * periods,
        [{"name": name, "shifts": [shift(100, 0, periods)]} for name in names(rosters)],
        long_names,
        handle_seconds=handle_seconds,
        patience_seconds=60,
        skill_targets=skill_targets(long_names, share=0.9999, within_seconds=5),
        period_minutes=1,
        max_days=max_days,
    )


# A forecast has to expect some calls. With this few nobody calls, so there's never a verdict.
NO_CALLS = 1e-15

QUICK = help_desk([20] * 480, [60, 100])

# Its many agents keep it busy for about a minute.
ENDLESS = help_desk([NO_CALLS], range(19_969, 20_001), max_days=100_000)

# It has the most periods that a result may have, and nearly the most skills.
DETAILED = detailed(skills=50, rosters=25, periods=8)
