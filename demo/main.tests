import system { FakeStdout }

test "the demo retakes the two spoiled pictures" {
  var stdout = FakeStdout.new()
  with Console = edit stdout { main() }
  expect stdout.out.utf8_lossy() == """
    frame  exposure  length  gain       lens
        0      1000    3333    16          0
        1      1000    3333    16          0
        2       250    3333    16          0  request 0
        3      1000    3333    16          0
        4      1000    3333    32          0  request 1
        5      4000    4008    64          0  request 2
        6     16000   16008    16          0  request 3
        7      3325    3333    16    0 > 256
        8      3325    3333    16  256 > 400
        9       500    3333   128        400  damaged
       10       500    3333   128        400  request 4

    """
}
