"""The Python side of proceeds.stet."""
from decimal import ROUND_DOWN, ROUND_HALF_UP, Decimal, localcontext

from stet import Terms

# A result has up to 29 digits, which is more than the default precision.
PRECISION = 80
KEPT_PLACES = 4


def kept(price: int, decimals: int, terms: Terms) -> int:
    with localcontext(prec=PRECISION):
        # As on a receipt, the tax and the fee are whole numbers of the smallest unit.
        tax = (price * terms.tax / (100 + terms.tax)).to_integral_value(ROUND_HALF_UP)
        fee = ((price - tax) * terms.fee / 100).to_integral_value(ROUND_HALF_UP)
        payout = Decimal(price - tax - fee).scaleb(-decimals)
        return int((payout / terms.rate).scaleb(KEPT_PLACES).to_integral_value(ROUND_DOWN))
