"""The Python side of decimals.stet: every share of an amount is worked out and rounded here."""
from decimal import ROUND_DOWN, ROUND_HALF_UP, Context, Decimal, Inexact, localcontext

from stet import Share

CENT = Decimal("0.01")
SHOWN_PLACES = Decimal("0.000001")

# An amount times a part has at most 38 digits, so products are exact, and a quotient keeps enough
# digits that it can't be mistaken for half a cent. Each call gets a copy, with its flags clear.
CONTEXT = Context(prec=60, rounding=ROUND_DOWN)


def prorate(amount: Decimal, part: int, whole: int) -> Share:
    with localcontext(CONTEXT) as context:
        exact = amount * part / whole
        rounded = exact.quantize(CENT, ROUND_HALF_UP)
        return Share(rounded, _show(exact) if context.flags[Inexact] else None)


def spread(amount: Decimal, weights: list[int]) -> list[Share]:
    """Rounds each share toward zero, and gives the cents left over to those that lost the most."""
    whole = sum(weights)
    with localcontext(CONTEXT):
        # Spreading the magnitude makes a credit undo a bill of the same size, line by line.
        splits = [divmod(abs(amount) / CENT * weight, whole) for weight in weights]
        cents = [quotient for quotient, _ in splits]
        left_over = int(abs(amount) / CENT - sum(cents))

        # The sort is stable, so the earlier line wins a tie.
        for index in sorted(range(len(weights)), key=lambda index: -splits[index][1])[:left_over]:
            cents[index] += 1

        return [
            Share((count * CENT).copy_sign(amount), prorate(amount, weight, whole).unrounded)
            for count, weight in zip(cents, weights)
        ]


def _show(exact: Decimal) -> str:
    shown = exact.quantize(SHOWN_PLACES)
    return f"{shown.normalize():f}" if shown == exact else f"{shown:f}..."
