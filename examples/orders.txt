Promise: every value is held exactly

order_id: use int64
  values: 3, missing: 0
  type           bytes  exact  prints back  damaged  result
  int8               1      0            0        3  line 2: 9007199254740992 is out of range
  uint8              1      0            0        3  line 2: 9007199254740992 is out of range
  int16              2      0            0        3  line 2: 9007199254740992 is out of range
  uint16             2      0            0        3  line 2: 9007199254740992 is out of range
  float16            2      0            0        3  line 2: 9007199254740992 is out of range
  int32              4      0            0        3  line 2: 9007199254740992 is out of range
  uint32             4      0            0        3  line 2: 9007199254740992 is out of range
  decimal(9,0)       4      0            0        3  line 2: 9007199254740992 is out of range
  float32            4      1            0        2  line 3: 9007199254740993 comes back as 9007199000000000
  int64              8      3            0        0  recommended
  uint64             8      3            0        0  fits
  decimal(18,0)      8      3            0        0  fits
  float64            8      1            0        2  line 3: 9007199254740993 comes back as 9007199254740992
  int128            16      3            0        0  fits
  uint128           16      3            0        0  fits
  decimal(38,0)     16      3            0        0  fits
  decimal(76,0)     32      3            0        0  fits
  different identifiers: 3
    in float32: 3 merge into 1, as 9007199254740992 (line 2) and 9007199254740993 (line 3) both become 9007199254740992
    in float64: 2 merge into 1, as 9007199254740992 (line 2) and 9007199254740993 (line 3) both become 9007199254740992

price: use decimal(9,2)
  values: 3, missing: 0
  type           bytes  exact  prints back  damaged  result
  int8               1      0            0        3  line 2: 19.99 comes back as 20
  uint8              1      0            0        3  line 2: 19.99 comes back as 20
  int16              2      1            0        2  line 2: 19.99 comes back as 20
  uint16             2      1            0        2  line 2: 19.99 comes back as 20
  float16            2      1            0        2  line 2: 19.99 comes back as 19.98
  int32              4      1            0        2  line 2: 19.99 comes back as 20
  uint32             4      1            0        2  line 2: 19.99 comes back as 20
  decimal(9,2)       4      3            0        0  recommended
  float32            4      1            2        0  line 2: 19.99 prints back, but is held as 19.9899997711181640625
  int64              8      1            0        2  line 2: 19.99 comes back as 20
  uint64             8      1            0        2  line 2: 19.99 comes back as 20
  decimal(18,2)      8      3            0        0  fits
  float64            8      1            2        0  line 2: 19.99 prints back, but is held as 19.989999999999998436805981327779591083526611328125
  int128            16      1            0        2  line 2: 19.99 comes back as 20
  uint128           16      1            0        2  line 2: 19.99 comes back as 20
  decimal(38,2)     16      3            0        0  fits
  decimal(76,2)     32      3            0        0  fits

weight: use float16
  values: 2, missing: 1
  type           bytes  exact  prints back  damaged  result
  int8               1      0            0        2  line 2: 0.5 comes back as 1
  uint8              1      0            0        2  line 2: 0.5 comes back as 1
  int16              2      0            0        2  line 2: 0.5 comes back as 1
  uint16             2      0            0        2  line 2: 0.5 comes back as 1
  float16            2      2            0        0  recommended
  int32              4      0            0        2  line 2: 0.5 comes back as 1
  uint32             4      0            0        2  line 2: 0.5 comes back as 1
  decimal(9,2)       4      2            0        0  fits
  float32            4      2            0        0  fits
  int64              8      0            0        2  line 2: 0.5 comes back as 1
  uint64             8      0            0        2  line 2: 0.5 comes back as 1
  decimal(18,2)      8      2            0        0  fits
  float64            8      2            0        0  fits
  int128            16      0            0        2  line 2: 0.5 comes back as 1
  uint128           16      0            0        2  line 2: 0.5 comes back as 1
  decimal(38,2)     16      2            0        0  fits
  decimal(76,2)     32      2            0        0  fits

zip: use int32
  values: 3, missing: 0
  line 2: 02134 has leading zeros, which no numeric type keeps
  type           bytes  exact  prints back  damaged  result
  int8               1      0            0        3  line 2: 02134 is out of range
  uint8              1      0            0        3  line 2: 02134 is out of range
  int16              2      2            0        1  line 4: 90210 is out of range
  uint16             2      2            0        1  line 4: 90210 is out of range
  float16            2      2            0        1  line 4: 90210 is out of range
  int32              4      3            0        0  recommended
  uint32             4      3            0        0  fits
  decimal(9,0)       4      3            0        0  fits
  float32            4      3            0        0  fits
  int64              8      3            0        0  fits
  uint64             8      3            0        0  fits
  decimal(18,0)      8      3            0        0  fits
  float64            8      3            0        0  fits
  int128            16      3            0        0  fits
  uint128           16      3            0        0  fits
  decimal(38,0)     16      3            0        0  fits
  decimal(76,0)     32      3            0        0  fits
  different identifiers: 3
    in int16, uint16, float16, int32, uint32, decimal(9,0), float32, int64, uint64, decimal(18,0), float64, int128, uint128, decimal(38,0), decimal(76,0): 2 merge into 1, as 2134 (line 3) and 02134 (line 2) both become 2134
