"""The orders of two voyages, which site/src/support/voyages.tests describes."""

# On convoy 11.
RECKLESS_ORDERS = [
    "Take Skerry Lead", "Let her work herself free", "Take the Needle", "Run before it",
    "Take the Anvil", "Order him to keep station", "Take Hunger Strait",
]

# On convoy 7231.
ANVIL_ORDERS = [
    "Take the Outer Bank", "Keep full speed", "Take the Needle", "Go back and cut her out",
    "Take the Anvil", "Order him to keep station", "Take Hunger Strait",
]
