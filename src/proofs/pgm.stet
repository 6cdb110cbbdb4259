// Why a header can be read from the first piece of a file.
part of pgm

pub proof fn header_of_longer(start: [u8], file: [u8]) {
  require start.is_prefix_of(file), header_of(start) is not none
  claim header_of(file) == header_of(start)

  // Each of the three numbers ends inside `start`, so the rest of the file can't add to it.
  second = number_end(start, signature.size)
  third = number_end(start, second)
  number_of_longer(start, file, signature.size)
  number_of_longer(start, file, second)  // the height
  number_of_longer(start, file, third)   // the maximum value
}

proof fn number_of_longer(start: [u8], file: [u8], at: Int) {
  require start.is_prefix_of(file), 0 <= at, number_end(start, at) < start.size
  claim number_end(file, at) == number_end(start, at)
    and number_at(file, at) == number_at(start, at)

  blanks_of_longer(start, file, at, false)
  digits_of_longer(start, file, blanks_end(start, at, false))
}

proof fn blanks_of_longer(start: [u8], file: [u8], at: Int, is_comment: Bool) {
  require start.is_prefix_of(file), 0 <= at, blanks_end(start, at, is_comment) < start.size
  claim blanks_end(file, at, is_comment) == blanks_end(start, at, is_comment)
}

proof fn digits_of_longer(start: [u8], file: [u8], at: Int) {
  require start.is_prefix_of(file), 0 <= at, digits_end(start, at) < start.size
  claim digits_end(file, at) == digits_end(start, at)
}
