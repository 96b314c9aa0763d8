// The standard codes, and the word that each is sent as.

part of dcs

// A code's name is its number in octal, as a radio shows it. The rows are in rising order, and a
// row's position is the code's bit in a CodeSet.
pub table Code | number: u32 {
  d023         | 0o023
  d025         | 0o025
  d026         | 0o026
  d031         | 0o031
  d032         | 0o032
  d036         | 0o036
  d043         | 0o043
  d047         | 0o047
  d051         | 0o051
  d053         | 0o053
  d054         | 0o054
  d065         | 0o065
  d071         | 0o071
  d072         | 0o072
  d073         | 0o073
  d074         | 0o074
  d114         | 0o114
  d115         | 0o115
  d116         | 0o116
  d122         | 0o122
  d125         | 0o125
  d131         | 0o131
  d132         | 0o132
  d134         | 0o134
  d143         | 0o143
  d145         | 0o145
  d152         | 0o152
  d155         | 0o155
  d156         | 0o156
  d162         | 0o162
  d165         | 0o165
  d172         | 0o172
  d174         | 0o174
  d205         | 0o205
  d212         | 0o212
  d223         | 0o223
  d225         | 0o225
  d226         | 0o226
  d243         | 0o243
  d244         | 0o244
  d245         | 0o245
  d246         | 0o246
  d251         | 0o251
  d252         | 0o252
  d255         | 0o255
  d261         | 0o261
  d263         | 0o263
  d265         | 0o265
  d266         | 0o266
  d271         | 0o271
  d274         | 0o274
  d306         | 0o306
  d311         | 0o311
  d315         | 0o315
  d325         | 0o325
  d331         | 0o331
  d332         | 0o332
  d343         | 0o343
  d346         | 0o346
  d351         | 0o351
  d356         | 0o356
  d364         | 0o364
  d365         | 0o365
  d371         | 0o371
  d411         | 0o411
  d412         | 0o412
  d413         | 0o413
  d423         | 0o423
  d431         | 0o431
  d432         | 0o432
  d445         | 0o445
  d446         | 0o446
  d452         | 0o452
  d454         | 0o454
  d455         | 0o455
  d462         | 0o462
  d464         | 0o464
  d465         | 0o465
  d466         | 0o466
  d503         | 0o503
  d506         | 0o506
  d516         | 0o516
  d523         | 0o523
  d526         | 0o526
  d532         | 0o532
  d546         | 0o546
  d565         | 0o565
  d606         | 0o606
  d612         | 0o612
  d624         | 0o624
  d627         | 0o627
  d631         | 0o631
  d632         | 0o632
  d654         | 0o654
  d662         | 0o662
  d664         | 0o664
  d703         | 0o703
  d712         | 0o712
  d723         | 0o723
  d731         | 0o731
  d732         | 0o732
  d734         | 0o734
  d743         | 0o743
  d754         | 0o754
}

// Shows a code as three octal digits, such as 023.
pub Code is Shown {
  fn text(self) -> Text { @number.to_radix(8, 3) }
}

const number_mask: u32 = 0o777

const codes_by_number: List<Code?> =
  List.filled_by(number_mask + 1, number => Code.all.first_where(code => code.number == number))

// Returns the standard code with this number, if there is one. The code 023 is 0o23, and not 23.
pub fn Code.from_number(number: Int) -> Code? {
  claim every code: Code { (result == code) == (code.number == number) }

  prove every code: Code { codes_by_number[code.number] == code }
  prove every at, entry in codes_by_number {
    if entry is some(code) { code.number == at }
  }

  try codes_by_number.get(number)
}

// Reads a standard code's octal digits. Leading zeros are optional, since spreadsheets drop them.
pub fn Code.parse(text: Str) -> Code? {
  claim every code: Code { (result == code) == spells_in_octal(text, code.number) }

  Code.from_number(try Int.of(try text.parse_digits(8)))
}

pub spec fn spells_in_octal(text: [u8], number: Int) -> Bool {
  (every digit in text { '0' <= digit <= '7' }) and value_of_digits(text, 8) == number
}

// Bits 9 to 11 of every word are these, which is how a receiver finds the number.
const marker: u32 = 0b100 << 9
const data_bits = 12

// The Golay (23, 12) code's generator, x^11 + x^10 + x^6 + x^5 + x^4 + x^2 + 1.
const generator: u32 = 0xc75

// Returns the word that the code is sent as: its number in bits 0 to 8, the marker in bits 9 to 11,
// and the Golay check bits in bits 12 to 22.
pub fn Code.word(self) -> Word {
  data = marker | @number
  (check_bits(data) << data_bits) | data
}

fn check_bits(data: u32) -> u32 {
  require data < 1 << data_bits

  claim result < 1 << (word_bits - data_bits) by bits

  // This is long division of data * x^11 by the generator, from the top bit down.
  var remainder = data << (word_bits - data_bits)
  for bit in reverse 0..data_bits {
    if remainder >> (bit + word_bits - data_bits) != 0 { remainder ^= generator << bit }
  }

  remainder
}

// Returns the standard code that has exactly this word. It doesn't rotate, invert or correct it.
pub fn decode(word: Word) -> Code? {
  claim every code: Code { (result == code) == (code.word() == word) }

  code = try Code.from_number(word & number_mask)
  if code.word() == word { code } else { none }
}
