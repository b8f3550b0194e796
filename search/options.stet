// What the caller of `split` asked for. tablesplit.stet says what each option means.

pub data Options { max_group_size: Int, min_saving: Int, max_exceptions: Int }
  where max_group_size >= 1 and min_saving >= 1 and max_exceptions >= 0
