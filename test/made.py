"""Makes up sessions, and writes them as CSV files. Times are in microseconds.

Tests name sessions by their seeds, so a change here has to draw the same numbers in the same order.
"""
import dataclasses
import math
import random
import typing

HEADER = (
    "run,group,beat,started_us,elapsed_us,cpu_us,exit_code,signal,command_wait_us,launcher_wait_us,"
    "machine_cpu_stall_us,minor_faults,major_faults,disk_read_kib,disk_written_kib,"
    "machine_disk_stall_us\n"
)

# A run's cells from cpu_us on.
USUAL_COUNTERS = "200,0,,0,0,,50,0,0,0,"
NO_COUNTERS = "200,0,,,,,,,,,"

GAP = 100  # between one run and the next


def write_runs(name, runs, header=HEADER):
    """Each run is its time, and its cells after that."""
    with open(name, "w") as file:
        file.write(header)
        now = 0
        for number, (took, cells) in enumerate(runs, 1):
            file.write(f"{number},,,{now},{took},{cells}\n")
            now += took + GAP


# A cost is a function of the random numbers and the tick's number. A tick that costs 0 is skipped.
def always(lost):
    return lambda rng, tick: lost


def between(low, high):
    return lambda rng, tick: rng.randrange(low, high)


def sometimes(chance, cost, usual=always(500)):
    return lambda rng, tick: (cost if rng.random() < chance else usual)(rng, tick)


@dataclasses.dataclass
class Timer:
    """Each tick slows the run that it falls in, or else the next."""

    period: int
    cost: typing.Callable = always(500)
    first: int | None = None  # when it first ticks, if that isn't after one period
    drift: int = 0  # how far each of its gaps may be off

    def listed(self):
        return f"{self.period / 1000} ms"

    def next_gap(self, rng):
        return self.period + (rng.randint(-self.drift, self.drift) if self.drift else 0)


@dataclasses.dataclass
class Count:
    """Slows the same stretch of runs in every `period`."""

    period: int
    cost: typing.Callable = always(500)
    stretch: range = range(1)

    def listed(self):
        return f"{self.period} runs"


@dataclasses.dataclass
class Plan:
    timers: typing.Sequence[Timer] = ()
    counts: typing.Sequence[Count] = ()
    typical: int = 1000
    spread: int = 50
    noise: float = 0  # the share of runs that are slow at random
    noise_cost: typing.Callable = between(300, 700)
    calm: int = 0  # no run is slow at random if it starts this near to a timer's tick
    cells: str = USUAL_COUNTERS

    def beats(self):
        return [*self.timers, *self.counts]

    def is_calm(self, now, due):
        return self.calm and any(
            min(abs(tick - now), abs(tick - timer.period - now)) < self.calm
            for timer, tick in zip(self.timers, due)
        )

    def write(self, count, seed=0, name="runs.csv"):
        """Writes that many runs. Returns the indexes of those that each of its beats slowed."""
        rng, now, times = random.Random(seed), 0, []
        due = [timer.period if timer.first is None else timer.first for timer in self.timers]
        ticks = [0 for _ in self.timers]
        by_timers, by_counts = [set() for _ in self.timers], [set() for _ in self.counts]
        for index in range(count):
            took, counted = self.typical + rng.randrange(self.spread), 0
            if rng.random() < self.noise and not self.is_calm(now, due):
                took += self.noise_cost(rng, index)
            for each, slowed in zip(self.counts, by_counts):
                tick, place = divmod(index, each.period)
                if place in each.stretch and (lost := each.cost(rng, tick)):
                    counted += lost
                    slowed.add(index)
            while min(due, default=math.inf) < now + took:
                at = due.index(min(due))
                ticks[at] += 1
                if lost := self.timers[at].cost(rng, ticks[at]):
                    took += lost
                    by_timers[at].add(index)
                due[at] += self.timers[at].next_gap(rng)
            times.append(took + counted)
            now += took + counted + GAP
        write_runs(name, ((took, self.cells) for took in times))
        return by_timers + by_counts


LIGHT, HEAVY = between(150, 350), between(1000, 1200)

# This is like the kernel's.
TICK = Timer(4000, LIGHT)


def quick_command(timers, noise=0):
    """Its runs are short enough for TICK to show, and its noise is HEAVY."""
    return Plan(timers, typical=600, noise=noise, noise_cost=HEAVY, cells=NO_COUNTERS)
