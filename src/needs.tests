test "the search finds each need up to the limit, and never takes input back" {
  for limit in 1..=40 {
    for need in 1..=45 {
      var given = 0
      found = smallest(limit, count => {
        expect given < count <= limit
        if count < need { given = count }
        count >= need
      })

      expect found == if need <= limit { some(need) } else { none }
    }
  }
}
