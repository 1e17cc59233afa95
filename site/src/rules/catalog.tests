test "Next house goes through the village, and then round and round each size" {
  for (title, next) in [
    ("The Sliding Roof", "Baker's Cottage"),
    ("Marzipan Keep", "Nutcracker Hall"),
    ("Nutcracker Hall", "Cottage No. 1"),
    ("Cottage No. 366", "Cottage No. 1"),
    ("Manor No. 8", "Manor No. 9"),
    ("Palace No. 365", "Palace No. 366"),
    ("Palace No. 366", "Palace No. 1"),
  ] {
    expect (HouseId.titled(title) else panic("no house has that title")).next().title() == next
  }
}
