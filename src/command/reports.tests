// The runs and the parts of reports that several of the command's tests share.

pub const missing_file_error = "backup-sim: \"nowhere\": no such file or folder\n"

// The heading of a report on seven nodes, with the blank line after it.
pub fn seven_nodes(liars: Str) -> Text {
  """
    nodes        7, of which 2 may lie
    thresholds   5 to certify, 3 to rebuild
    liars        {liars}


    """
}

pub fn four_nodes(liars: Str) -> Text {
  """
    nodes        4, of which 1 may lie
    thresholds   3 to certify, 2 to rebuild
    liars        {liars}


    """
}

pub const default_heading = seven_nodes("0 corrupt, 4 fickle")

// What's printed with the default options, up to any later step.
pub const default_upload = default_heading + """
  upload       (sample), 64 bytes, honest
  certificate  b84b8bd791f5d5e2, signed by nodes 0 1 4 5 6
  stored       declared by 5 of 5 honest nodes, held by 5
  uploader     has a certificate
  reader 0     the file, byte for byte, from pieces 1 2 6
  reader 1     the file, byte for byte, from pieces 2 5 6
  reader 2     the file, byte for byte, from pieces 2 3 6
  network      9 rounds, 589 messages, 99 lost, 0 forged

  """

// What's printed with `--readers 1`, up to any later step.
pub const one_reader_upload = default_heading + """
  upload       (sample), 64 bytes, honest
  certificate  b84b8bd791f5d5e2, signed by nodes 1 2 3 5 6
  stored       declared by 5 of 5 honest nodes, held by 5
  uploader     has a certificate
  reader 0     the file, byte for byte, from pieces 2 3 4
  network      7 rounds, 358 messages, 70 lost, 0 forged

  """

// What's printed with `--readers 2`, up to any later step.
pub const two_readers_upload = default_heading + """
  upload       (sample), 64 bytes, honest
  certificate  b84b8bd791f5d5e2, signed by nodes 0 1 2 3 5
  stored       declared by 5 of 5 honest nodes, held by 5
  uploader     has a certificate
  reader 0     the file, byte for byte, from pieces 2 4 6
  reader 1     the file, byte for byte, from pieces 1 3 5
  network      10 rounds, 558 messages, 100 lost, 0 forged

  """

// What's printed with `--uploader inconsistent --readers 1`, up to any later step.
pub const inconsistent_upload = default_heading + """
  upload       (sample), 64 bytes, inconsistent
  certificate  c076c7f5f2381968, signed by nodes 1 2 3 5 6
  stored       declared by 5 of 5 honest nodes, held by 5
  uploader     has a certificate
  reader 0     invalid, from pieces 2 3 4
  network      7 rounds, 358 messages, 70 lost, 0 forged

  """

// With these options, the upload of monday breaks a rule, and that of tuesday doesn't.
pub const fickle_pair = "--nodes 4 --liars 2 --lie fickle --uploader twofold --readers 1 --seed 2"
