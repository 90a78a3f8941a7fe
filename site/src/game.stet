// The game that's being played.
import router
import ./rules/courtship { Courtship }

// The address may name a floor, as in /?seed=7.
pub var seed = router.query("seed")?.to_int() else Random.below(9999) + 1
pub var current = Courtship(@seed)
