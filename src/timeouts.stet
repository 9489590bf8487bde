// The stand-in for a timeout, in a restore with --near. A reader that times out stops asking its
// sources, and turns to far nodes.
//
// A node may lie or have no piece, and rule 6 says that a reader finishes even so. No reader can
// tell such a dead end from lost messages, but the simulator can. So it times a reader out just
// when it asks only dead ends, which is never too soon.
part of simulation

fn Simulation.time_out_readers(edit self) {
  claim every id, reader in @cluster.readers {
    @timed_out_fairly((old @cluster).readers[id], reader)
  }

  // While there's a piece to be had, every reader is asking for one, however many nodes lie.
  claim every reader in @cluster.readers { not @overlooks_all_help(reader) }

  for id in 0..@cluster.readers.size { @time_out_if_due(id) }
}

fn Simulation.time_out_if_due(edit self, id: Size) {
  claim @timed_out_fairly((old @cluster).readers[id], @cluster.readers[id])
  claim not @overlooks_all_help(@cluster.readers[id])

  reader = @cluster.readers[id]
  certificate = reader.certificate else return
  if reader.sources is :anywhere or reader.answer is not none { return }
  if not @asks_only_dead_ends(reader, certificate.fingerprint) { return }

  @cluster.time_out(id, @dead_ends(certificate.fingerprint))
  prove if @cluster.readers[id].sources is :far(far) and far.first() is some(first) {
    @could_help(first, @cluster.readers[id]) and @cluster.readers[id].has_source(first)
  }
}

// Whether none of the nodes that it asks would give it a piece of this upload.
fn Simulation.asks_only_dead_ends(self, reader: Reader, fingerprint: Fingerprint) -> Bool {
  claim result == every id in 0..@cluster.committee.size {
    reader.has_fetched(id) or not reader.has_source(id) or not @would_serve(id, fingerprint)
  }

  @cluster.committee.ids()
    .all(id => not reader.wants_piece(id) or not @would_serve(id, fingerprint))
}

// The nodes that would never give a good piece of this upload, however often they were asked.
fn Simulation.dead_ends(self, fingerprint: Fingerprint) -> Set<NodeId> {
  claim every id in 0..@cluster.committee.size { result.has(id) != @would_serve(id, fingerprint) }

  Set.of(@cluster.committee.ids().filter(id => not @would_serve(id, fingerprint)))
}

// If the reader has timed out, it wasn't asking any node that could help, and it has skipped none
// that could for a higher one.
spec fn Simulation.timed_out_fairly(self, was: Reader, reader: Reader) -> Bool {
  identical(reader, was)
    or (reader.sources is :far(far) and every id in 0..@cluster.committee.size {
      if @could_help(id, was) {
        not was.has_source(id) and (far.has(id) or every asked in far { asked < id })
      }
    })
}

// Some node could help the reader, but it asks none that could. If no node at all could, it still
// asks only dead ends, but it overlooks nothing.
spec fn Simulation.overlooks_all_help(self, reader: Reader) -> Bool {
  (any id in 0..@cluster.committee.size { @could_help(id, reader) })
    and not any id in 0..@cluster.committee.size {
      @could_help(id, reader) and reader.has_source(id)
    }
}

// Whether this node would give the reader a piece that it needs.
spec fn Simulation.could_help(self, id: NodeId, reader: Reader) -> Bool {
  reader.answer is none
    and reader.certificate is some(certificate)
    and not reader.has_fetched(id)
    and @would_serve(id, certificate.fingerprint)
}

fn Simulation.would_serve(self, id: NodeId, fingerprint: Fingerprint) -> Bool {
  if @cluster.nodes[id] is some(node) {
    node.holds(fingerprint)
  } else {
    @gang.would_serve(id, fingerprint)
  }
}
