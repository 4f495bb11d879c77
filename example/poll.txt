title: March outing
deadline: 2027-03-12 20:00

choice: Chester Zoo
choice: Lyme Park = Pemberley
choice: Tatton Park
choice: Science and Industry Museum = MOSI

member: Margaret Okafor = Mags, Peggy, @mags1952
