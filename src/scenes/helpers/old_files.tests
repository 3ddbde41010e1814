// The files of three maps, in hex, as earlier versions wrote them.
import codec
import server/scenarios { write_file }

pub fn write_map(files: [(Text, Text)]) {
  for (name, hex) in files {
    write_file("m/{name}", codec.from_hex(hex.replace("\n", "")) else panic("it's hex"))
  }
}

// A map as the first version wrote it, with a joined patch and each way to save a set of cells.
pub const first_version: List<(Text, Text)> = [
  (
    "catalog",
    """
      6675656c6d617020636174616c6f6720310aa9044e49840b3cff6ea4a898fb051864a208dc1e1924503bd85d
      5e971c9c9fa2d8a4822b08057c19f0470283ad4287abfcfa18881b50178202181ac07e7c03848d2506552c7b
      3afe02182100181f04822b08057c19ee470102822b08057c19ef470483ad4287abfcfa1944011b1f89314318
      1ac0815e04848d2506552c7b3afe182d1854182818401842822b08057c19ef4704011864
      """,
  ),
  (
    "patches/000003.patch",
    """
      6675656c6d617020706174636820310a0000ffffffff0f27ffff1027ffffffffbc0281dca1a203e81edf277c
      78a102c60df812822b08057c19ee4701c46e56181f00181f000083ad4287abfcfa101bb2c8b2e006a202c60d
      f812822b08057c19f04702c16868420041822b08057c19ee4701c46e56000100010183ad4287abfcfa161b58
      e904990c81d355a102d32d2b7b0083ad4287abfcfa18221b3b7951581866
      """,
  ),
  (
    "patches/000004.patch",
    """
      6675656c6d617020706174636820310a00006400c8002c019001f4015802bc0220038403e8034c04b0041405
      7805dc054006a40608076c07d00734089808fc086009c409280a8c0af00a540bb80b1c0c800ce40c480dac0d
      100e740ed80e3c0fa00f04106810cc1030119411f8115c12c01224138813ec135014b41418157c15e0154416
      a8160c177017d41738189c180019641981dca1a103e81edf277c78a102c60df812822b08057c19ef4704c172
      00ea182000000000000000000000000000000000000000000000000000000000000000005555150055551500
      5555150055551500555515005555150000000000000000000000000000000000000000000000000000000000
      0000000000000000000000000000000000000000000000000000000000000000000000000000000000000000
      0283ad4287abfcfa101b0bc42f4a188481d355a102d32d2b7b0183ad4287abfcfa18941bb4a3219918b0
      """,
  ),
]

// The version before `withdraw` was given `10 10 10` for 2024-05-01, `80 80` for 2026-05-01 and
// `5 5` for 2026-08-01. It joined the last two into patch 4, which dropped the 80s.
pub const dropped_values: List<(Text, Text)> = [
  (
    "catalog",
    """
      6675656c6d617020636174616c6f6720310a6fb0cb33840b3cff6ea4a898fb0501a208dc1e1924503bd85d5e
      971c9c9fa2d8a4822b08057c19844d0183ad4287abfcfa18461bc263f3791819c07e7c01848d2506552c7b3a
      fe0002000003822b08057c19844d0101822b08057c19ba500383ad4287abfcfa18441b1ec238a31819c07e7c
      04848d2506552c7b3afe0001000002822b08057c19ba50030103
      """,
  ),
  (
    "patches/000001.patch",
    """
      6675656c6d617020706174636820310ae803e803e80381dca1a103e81edf277c78a102c60df812822b08057c
      19844d01c46e56000002000083ad4287abfcfa101ba4e0b52f0681d355a102d32d2b7b0083ad4287abfcfa16
      1bcf71cc7e1830
      """,
  ),
  (
    "patches/000004.patch",
    """
      6675656c6d617020706174636820310af401f40181dca1a103e81edf277c78a102c60df812822b08057c19ba
      5003c46e56000001000083ad4287abfcfa101b851738a90481d355a102d32d2b7b0083ad4287abfcfa141b45
      81e6c21830
      """,
  ),
]

// A map in which the first version accepted the row `5 6`, dated 0026-01-01.
pub const mistyped_year: List<(Text, Text)> = [
  (
    "catalog",
    """
      6675656c6d617020636174616c6f6720310a06396a50840b3cff6ea4a898fb021864a108dc1e1924503bd85d
      5e971c9c9fa2d8a4822b08057c3a8ed50a0183ad4287abfcfa18451bdcc5724e1819c07e7c01848d2506552c
      7b3afe0001000002822b08057c3a8ed50a01011864
      """,
  ),
  (
    "patches/000001.patch",
    """
      6675656c6d617020706174636820310af401580281dca1a103e81edf277c78a102c60df812822b08057c3a8e
      d50a01c46e56000001000083ad4287abfcfa101bee5fbeed0481d355a102d32d2b7b0083ad4287abfcfa141b
      bf8851f11831
      """,
  ),
]
