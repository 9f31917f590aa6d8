"""Judges the beats that the built program finds in made-up sessions."""
import dataclasses
import random
import typing

from made import HEAVY, TICK, Plan, Timer, quick_command
from program import beats_in, report, runs_in


def periods_and_members():
    """Returns the periods of the beats in runs.csv, and the indexes of the runs on each."""
    periods = [period for period, _ in beats_in(report("--csv", "grouped.csv"))]
    members = [set() for _ in periods]
    for index, run in enumerate(runs_in("grouped.csv")):
        if run["beat"]:
            members[int(run["beat"]) - 1].add(index)
    return periods, members


@dataclasses.dataclass
class Trial:
    plan: Plan
    count: int
    heavy_periods: typing.Sequence[str] = ()  # of heavy ticks that should be beats of their own

    def fault(self, seed):
        """Each beat should be listed once, with nine in ten of the runs that it alone slowed."""
        slowed = self.plan.write(self.count, seed)
        listed, members = periods_and_members()
        planted = [beat.listed() for beat in self.plan.beats()]
        expected = [*planted, *self.heavy_periods]
        if sorted(listed) != sorted(expected):
            return f"{listed} for {expected}"
        for period, runs in zip(planted, slowed):
            own = runs.difference(*(others for others in slowed if others is not runs))
            beats = [members[listed.index(each)] for each in (period, *self.heavy_periods)]
            taken = sum(len(own & beat) for beat in beats)
            if 10 * taken < 9 * len(own):
                return f"{period} has {taken} of {len(own)} runs"


def check(draw, sessions, allowed=0, first_draw=0):
    """Tries that many seeds, of which a share may be `allowed` to fail.

    `draw` makes each Trial from random numbers, whose own seeds count up from `first_draw`.
    """
    wrong = []
    for seed in range(sessions):
        if fault := draw(random.Random(first_draw + seed)).fault(seed):
            wrong.append(f"seed {seed}: {fault}")
    summary = f"{len(wrong)} of {sessions} were wrong:\n" + "\n".join(wrong)
    assert len(wrong) <= allowed * sessions, summary


def beside_the_tick(period, count=10_000, noise=0.05):
    """Returns a `draw` for a heavy timer of that period, which may begin anywhere."""

    def draw(rng):
        timer = Timer(period, HEAVY, first=rng.randrange(period))
        return Trial(quick_command([TICK, timer], noise), count)

    return draw
