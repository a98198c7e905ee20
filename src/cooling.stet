// How much a round of the search may lose. It's less and less as the rounds run out.
import random { Rng }
import ./draft { worth_of }
import ./workshop { Price }

// The loss that the first rounds typically put up with, as a share of a phone's price.
const first_temperature = 0.02

// How many of the search's rounds come after this one.
pub data Countdown { left: Size, rounds: Size }

// Scales an amount by the share of the rounds that's left. Dividing first would round differently,
// and could change a plan.
pub fn Countdown.fade(self, amount: F64) -> F64 { amount * F64(@left) / F64(@rounds) }

// It's usually about the temperature's share of the price, and now and then several times that.
pub fn draw_allowed_loss(price: Price, heat: F64, countdown: Countdown, edit rng: Rng) -> F64 {
  temperature = countdown.fade(heat * first_temperature)
  F64(worth_of(price)) * temperature * -(1.0 - rng.float()).ln()
}
