// Reads the guide's words aloud, in the browser's own voice, for a player whose eyes are shut.
import browser

pub port Narrator {
  // Breaks off whatever is being said, and says this instead. It may be empty.
  say(words: Str)
}

pub data WebNarrator {}

pub WebNarrator is Narrator {
  fn say(self, words: Str) {
    if not window.supports("speechSynthesis") { return }
    speech = window.speech_synthesis
    speech.cancel()
    if words.is_empty() { return }
    utterance = SpeechSynthesisUtterance(words)
    utterance.lang = "en"
    utterance.volume = 0.8
    utterance.voice = best_voice(speech.get_voices())
    speech.speak(utterance)
  }
}

// With none, the browser chooses an English voice itself.
fn best_voice(voices: [SpeechSynthesisVoice]) -> SpeechSynthesisVoice? {
  voices.first_where(voice => voice.default and voice.lang.starts_with("en"))
}
