// A circular's text, with a numbered tag for each stranded passage.
import ./letters { Letter }

// It has `at` letters before it. Its number counts the stranded passages from 1.
pub data Tag { number: Int, at: Size }

// The tags are in the order that they're read in.
pub data Layout { text: List<Letter>, tags: List<Tag> }
