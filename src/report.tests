import ./committee { Committee }

test "a file is called the same only if every byte is" {
  expect answer_text(:file([1, 2, 3]), [1, 2, 3]) == "the file, byte for byte"
  others: List<List<u8>> = [[], [1, 2], [1, 2, 3, 0], [0, 2, 3], [1, 0, 3], [1, 2, 0]]
  for other in others {
    expect answer_text(:file(other), [1, 2, 3]).starts_with("a different file")
  }
}

test "of an upload's certificates, the report shows the uploader's" (seed: u64) {
  setup = Setup {
    committee: Committee { size: 7 },
    liars: [],
    reader_count: 1,
    loss: 20,
    max_rounds: 100,
  }

  run = simulation.run(setup, :honest, "deeds", seed)
  certificate = run.cluster.uploader.certificate else panic("an honest upload is certified")
  shown =
    upload_lines("deeds", "deeds", :honest, run).filter(line => line.starts_with("certificate"))
  expect shown.size == 1
  expect shown[0].ends_with("signed by nodes {id_list(certificate.holders.keys())}")
}
