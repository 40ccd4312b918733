part of readings

// Cutting a text short leaves each line that still has its end as it was.
proof fn ended_lines_stay(cut: [u8], whole: [u8]) {
  require whole.starts_with(cut) or not cut.has('\n')

  claim cut.parts('\n').size <= whole.parts('\n').size
  claim every at in 0..cut.parts('\n').size - 1 { cut.parts('\n')[at] == whole.parts('\n')[at] }

  end = cut.find_last('\n') else {
    parts_one(cut, '\n')
    return
  }

  prove cut == cut[..end] + ['\n'] + cut[end + 1..]
  prove whole == cut[..end] + ['\n'] + whole[end + 1..]
}
