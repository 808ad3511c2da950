"""A rule that gives each home's discount a line for every firm, and the facts that it needs."""
from harness import apply_from_many

PREMISES = ["lives_in(?home,?area)", "cold(?area)", "supplies(?firm,?area)"]


def firms_rule(premises=PREMISES):
    return f"r: discount(?home) IF {' '.join(premises)}\n"


def home_names(count):
    return [f"h{i:05}" for i in range(count)]


def firm_names(count):
    return [f"f{i:04}" for i in range(count)]


def fill_the_north(homes, firms):
    """Registry asserts this many of each, under their names as ids. Only cold(north) is missing."""
    lives = [f"ASSERT {home} 1 lives_in({home},north)" for home in home_names(homes)]
    supplies = [f"ASSERT {firm} 1 supplies({firm},north)" for firm in firm_names(firms)]
    apply_from_many("registry", lives + supplies)
