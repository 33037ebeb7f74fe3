// The totals that grow as a game goes on. Each has room for far more than anyone could play, and
// the panics here are where the program takes that for granted.

// The family's purse, which is negative when it's in debt.
pub type Crowns = Int where -10_000_000_000_000 <= it <= 10_000_000_000_000

// The herd fetches thousands of crowns a year.
pub fn pay_in(purse: Crowns, amount: Int) -> Crowns {
  Crowns.of(i128(purse) + amount) else panic("no game is played for that long")
}

// Weeks, animals or kilograms, of which a Size holds 2^56.
pub fn add(total: Size, more: Size) -> Size {
  Size.of(total + more) else panic("no game is played for that long")
}

expect pay_in(100, -250) == -150 and add(2, 3) == 5
