// At the far window, the letter is read out a word at a time, and then it's answered.
import ./game
import ./rules/mood { Mood }
import ./rules/reply { Delivery }

const time_to_unfold = 600ms
const time_for_a_word = 240ms

pub live delivery: Delivery? = if game.phase is :arrived(delivered, _) { delivered } else { none }

// How many of the delivered words have been read out. One more than all of them is the pause before
// the reply.
pub var words_read = 0

pub live is_answered = @delivery is some(delivery) and @words_read > delivery.words.size
pub live mood: Mood? = if @is_answered { @delivery?.reply.mood } else { none }

task read_out {
  restart on @delivery

  @words_read = 0
  if @delivery is none { return }
  await sleep(time_to_unfold)
  while not @is_answered {
    @words_read += 1
    await sleep(time_for_a_word)
  }
}

pub fn skip() {
  if @delivery is some(delivery) { @words_read = delivery.words.size + 1 }
}
