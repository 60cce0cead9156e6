// The length of the page's best at each wedding. The search is too slow to run for a whole season
// of cards, and a figure in the saved album could have been edited.
import ./wedding { Number, last_number }

pub fn best_steps(number: Number) -> Size { bests[number - 1] }

// These came from the search, and a test compares each of them with what it finds now.
const bests: [u8; last_number] = [
  17, 23, 27, 23, 32, 32, 29, 26, 37, 32, 36, 32, 41, 40, 36, 35, 34, 39, 34, 36, 38, 35, 34, 42,
  39, 39, 38, 35, 35, 41, 34, 35, 37, 35, 35, 33, 33, 40, 34, 32, 38, 36, 35, 38, 35, 42, 33, 36,
  35, 36, 33, 37, 43, 33, 37, 34, 35, 34, 33, 34, 35, 36, 36, 36, 36, 40, 39, 36, 38, 38, 36, 43,
  34, 35, 35, 37, 37, 33, 34, 36, 37, 35, 37, 39, 48, 37, 34, 34, 40, 37, 35, 38, 38, 38, 38, 35,
  36, 41, 33, 40, 37, 35, 44, 39, 34, 37, 35, 35, 36, 36, 43, 38, 39, 36, 33, 41, 39, 31, 35, 37,
  36, 33, 34, 36, 34, 35, 38, 37, 34, 36, 39, 34, 38, 36, 40, 40, 36, 34, 39, 36, 39, 35, 35, 34,
  42, 37, 38, 37, 33, 37, 35, 35, 37, 36, 36, 36, 39, 34, 35, 36, 37, 43, 37, 39, 35, 42, 42, 36,
  34, 34, 36, 36, 36, 36, 33, 39, 37, 36, 39, 31, 35, 41, 43, 37, 35, 38, 34, 33, 39, 35, 44, 37,
  43, 36, 34, 44, 37, 36, 38, 35, 36, 34, 38, 34, 34, 35, 39, 36, 34, 38, 36, 37, 34, 41, 39, 36,
  36, 36, 38, 41, 35, 33, 36, 38, 38, 36, 35, 39, 33, 38, 35, 37, 37, 39, 36, 39, 35, 37, 35, 36,
  37, 38, 35, 39, 34, 37, 35, 33, 33, 34, 41, 37, 38, 37, 34, 39, 36, 34, 41, 34, 34, 34, 33, 35,
  33, 38, 36, 37, 38, 37, 39, 37, 39, 38, 33, 36, 43, 35, 37, 38, 34, 41, 37, 36, 36, 35, 41, 35,
  35, 39, 35, 35, 37, 39, 34, 33, 39, 36, 34, 37, 38, 34, 36, 34, 35, 37, 36, 36, 38, 37, 37, 37,
  35, 33, 32, 35, 36, 36, 32, 34, 35, 42, 39, 38, 32, 37, 34, 42, 36, 33, 33, 36, 36, 38, 34, 37,
  37, 32, 41, 35, 39, 37, 33, 40, 35, 37, 39, 37, 39, 46, 33, 35, 36, 36, 38, 38, 36, 37, 40, 32,
  37, 39, 38, 42, 33, 37, 40, 36, 39, 35, 33, 34, 34, 38, 41, 43, 38, 34, 36, 36, 38, 40, 39, 39,
  40, 31, 35, 36, 35, 37, 37, 39, 38, 33, 36, 34, 35, 47, 36, 36, 37, 34, 40, 39, 39, 36, 35, 38,
  36, 35, 43, 35, 40, 35, 37, 34, 37, 36, 39, 41, 39, 38, 34, 35, 38, 33, 37, 35, 44, 37, 31, 41,
  44, 31, 35, 43, 33, 39, 34, 38, 34, 35, 37, 33, 45, 34, 43, 36, 35, 35, 38, 34, 40, 37, 36, 36,
  34, 38, 38, 36, 40, 36, 42, 35, 36, 36, 32, 35, 44, 36, 39, 34, 37, 35, 42, 35, 41, 35, 34, 38,
  40, 38, 35, 31, 32, 37, 37, 36, 39, 38, 37, 36, 36, 38, 37, 33, 37, 38, 33, 37, 35, 36, 37, 33,
  34, 35, 36, 42, 40, 35, 33, 35, 39, 37, 40, 41, 38, 37, 39, 36, 42, 35, 36, 35, 36, 37, 38, 42,
  39, 36, 37, 31, 35, 40, 37, 39, 40, 38, 38, 38, 37, 38, 36, 34, 38, 36, 38, 38, 38, 32, 36, 40,
  33, 40, 38, 34, 36, 40, 36, 35, 38, 34, 39, 37, 37, 44, 38, 37, 44, 34, 37, 37, 43, 40, 35, 37,
  38, 35, 46, 35, 34, 34, 35, 34, 39, 38, 39, 42, 35, 37, 37, 37, 34, 36, 38, 39, 34, 38, 37, 32,
  39, 32, 33, 40, 35, 35, 33, 37, 36, 39, 40, 35, 38, 40, 35, 42, 39, 35, 35, 39, 36, 33, 34, 32,
  40, 42, 38, 37, 37, 37, 34, 41, 34, 39, 37, 34, 39, 38, 36, 42, 40, 38, 36, 37, 41, 38, 37, 33,
  34, 38, 41, 37, 34, 41, 41, 35, 38, 35, 49, 45, 39, 34, 38, 39, 38, 35, 37, 41, 34, 35, 37, 38,
  37, 40, 35, 38, 37, 35, 34, 35, 38, 36, 36, 38, 41, 40, 38, 34, 38, 46, 39, 42, 34, 38, 34, 34,
  34, 37, 37, 39, 44, 36, 35, 36, 40, 35, 35, 40, 37, 40, 35, 36, 41, 35, 37, 34, 38, 35, 34, 35,
  41, 35, 39, 35, 43, 38, 35, 41, 35, 37, 39, 37, 34, 38, 37, 34, 33, 32, 43, 36, 34, 33, 40, 37,
  34, 33, 35, 41, 34, 35, 42, 42, 35, 35, 39, 37, 37, 36, 40, 36, 34, 34, 37, 32, 41, 35, 36, 36,
  41, 34, 34, 40, 37, 36, 38, 38, 33, 37, 38, 35, 37, 39, 36, 33, 39, 38, 37, 33, 37, 36, 37, 37,
  33, 34, 34, 41, 37, 35, 35, 34, 38, 35, 36, 37, 37, 36, 41, 35, 33, 37, 39, 36, 35, 36, 38, 40,
  34, 36, 35, 35, 35, 37, 43, 39, 38, 36, 41, 34, 36, 32, 41, 39, 37, 36, 34, 33, 36, 37, 33, 34,
  36, 40, 37, 35, 38, 37, 36, 33, 39, 37, 36, 34, 32, 42, 37, 38, 36, 40, 38, 33, 43, 43, 40, 37,
  32, 37, 42, 35, 34, 36, 34, 38, 35, 37, 46, 45, 41, 46, 36, 36, 36, 37, 44, 37, 34, 36, 40, 38,
  36, 36, 33, 37, 41, 36, 39, 33, 32, 37, 37, 34, 36, 42, 34, 39, 33, 39, 40, 37, 36, 34, 37, 36,
  39, 43, 35, 38, 34, 34, 34, 38, 42, 37, 39, 36, 35, 33, 35, 38, 40, 36, 34, 37, 34, 35, 32, 37,
  35, 37, 34, 38, 41, 40, 37, 42, 32, 37, 36, 34, 33, 37, 36, 35, 37, 41, 36, 35, 40, 36, 38, 37,
  36, 32, 38, 36, 30, 40, 34, 38, 38, 33, 39, 36, 35, 39, 34, 35, 37, 34, 40, 36, 35, 35, 42, 36,
  35, 36, 36, 38, 38, 36, 37, 39, 40, 40, 37, 31, 33, 35, 34, 34, 39, 37, 32, 38, 35, 34, 43, 43,
  37, 32, 35, 39, 44, 43, 35, 36, 33, 37, 35, 34, 39, 38, 38, 34, 39, 44, 40, 37, 36, 40, 35, 42,
  41, 37, 37, 33, 41, 39, 38, 36, 36, 32, 36, 44, 35, 39, 36, 36, 34, 40, 38, 32, 32, 36, 37, 37,
  33, 38, 35, 35, 38, 36, 34, 38, 39, 43, 43, 40, 36, 36, 33, 34, 38, 37, 39, 35, 37, 38, 37, 39,
  40, 37, 35, 40, 38, 34, 36, 35, 33, 33, 37, 33, 35, 33, 36, 38, 37, 46, 35, 31, 39, 40, 42, 39,
  38, 37, 33, 34, 40, 36, 37, 31, 37, 33, 38, 41, 39, 35, 37, 37, 32, 40, 38, 38, 39, 38, 34, 38,
  40, 35, 38, 40, 39, 34, 36, 33, 37, 35, 35, 37, 37, 35, 38, 40, 38, 36, 33, 39, 34, 35, 38, 42,
  38, 35, 40, 43, 34, 35, 36, 35, 43, 39, 42, 45, 38, 38, 35, 37, 39, 38, 36, 36, 43, 33, 37, 38,
  40, 35, 36, 37, 40, 36, 35, 40, 33, 38, 34, 30, 34, 41, 39, 43, 37, 34, 38, 36, 38, 38, 41, 34,
]
