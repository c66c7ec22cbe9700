// Dockets that earlier versions of the program saved, in base64. Each name begins with its version,
// as store.stet lists them.
import codec

pub fn bytes_of(docket: Str) -> List<u8> { codec.from_base64(docket) else panic("it's base64") }

// Saved on March 3rd. Fire and roads each asked about revision 1 of A on the 2nd, and roads was
// answered an hour later. Fire was then sent revision 2.
pub const v1_paused =
  "hsYovTAVMxidnqmW1WJBQYOOuX/6GPwCZERmaXJlhlU10KKOuYbE5udK7qEF2F2OuWnQs9/Y8wEBGY9R4E"
    + "lIb3cgd2lkZT8ZkFEC4AVgRXJvYWRzhlU10KKOuYbE5udK7qEF2F2OuWnQs9/Y8wIBGY9R4ElIb3cgd2lkZT8ZjlEB4Api"
    + "AhmPUWRFZXhpdHNBYkZhY2Nlc3NBYRmQUQJggrMhYoFiwArqwPAEYAM="

// Saved on March 4th. On the 2nd, fire and roads each asked about revision 1 of A, and water
// objected. Roads approved on the 3rd, and was answered on the 4th. Revision 2 was then lodged for
// fire and roads, and the exchange refused fire's referral.
pub const v2_amended =
  "hsYovTAVMxidnqmW1WJBQYOOuX/6GPwCZkRmaXJliQAAbChjL1U10KKOuYbEftDm5wJgAKEG5FvYXY65adCz39jz"
    + "Huhn31u1aAYBARmPUeBBP+AC4GQBHugHCD6haAYCHog3jpfdaAYFRXJvYWRziQAAbChjL1U10KKOuYbEftDm5wKh"
    + "A61CkK6yxR7oJ46X3WgGAhmRUQChBuRb2F2OuWnQs9/Y8x7Qa99btWgGAgEZj1EZkFFBPxmRUQLgZAEe6AcIPqFo"
    + "BgIeiDeOl91oBgpFd2F0ZXKJAABsKGMvVTXQoo65hsR+0ObnAmAAYBmOUQGE1ov4o465KvvAV6VJVG9vIHNtYWxs"
    + "ARmPUWIBHugHCD6haAYDZkVleGl0c0FhRmFjY2Vzc0FiRmRyYWluc0FhGZFRBKEEry58UxOJAr0DwRjfg4655ucY"
    + "/AIFYUZhY2Nlc3NEZmlyZUFBgrMhYoFiwArqwPAEYRmSUQM="

// Saved on March 3rd. DA-1, with `exits` and `trees`, was referred to fire on the 1st, and fire
// approved it on the 3rd at 09:00.
pub const v2_approved =
  "hsYovTAVMxidnqmW1WJEREEtMYOOuX/6GPwBYkRmaXJliQAAbChjL1U10KKOuYbEftDm5wJgAGAZjlEBhNaL+KOOuS"
    + "r7wHSgQAEZkFFiAR7oQ9eymWgGCmRFZXhpdHNBYUV0cmVlc0FhGZBRAWCCsyFigWLACurA8ARgAQ=="

// Saved on March 2nd. On the 1st, DA-1 was referred to fire and water, and DA-2 to fire. On the
// 2nd, revision 2 of DA-1 changed water's part, and the exchange refused that referral. Both
// agencies then approved revision 2.
pub const v3_amended =
  "cmVmZXJyYWxzIGRvY2tldAqdRGkqhsYovTAVMxidnqmW1WREREEtMYOOuX/6GPwCZERmaXJligAAbChjL1U1tp3Qoo"
    + "655uec6b3+A2AAYB4AQNeymWgGGY5RAQpiAR64S9eymWgGoQatQtaL+KOOuZvCKvseAKCu0K1oBsB0oEACARmPUUV3"
    + "YXRlcooAAGwoYy9VNbad0KKOuebnnOm9/gNgAGAeAEDXsploBuACBWIBHqBP17KZaAahBq1C1ov4o465m8Iq+x4AoK"
    + "7QrWgGwHSgQAICGY9RZEVleGl0c0FhRmRyYWluc0FiRERBLTKDjrl/+hj8AWJEZmlyZYoAAGwoYy9VNbad0KKOuebn"
    + "nOm9/gNgAGAeiFPXsploBhmOUQEKYgEeQF/XsploBmBmRWV4aXRzQWFFdHJlZXNBYUZEcmFpbnNBYRmPUQKhBK8ufF"
    + "MTiQK9A8EY34OOuebnGPwCBWFGZHJhaW5zRXdhdGVyRERBLTGDsyHrL2KBYsAK6sDwBGBgAw=="

// Saved on March 1st, once DA-1 had been referred to fire and water.
pub const v4_referred =
  "cmVmZXJyYWxzIGRvY2tldArOK+BWiTQLrRTGKL0wFTN8mhidnqmW1WABYkREQS0xhEttjrl/+hj8YAFkRGZpcmWKAABs"
    + "KGMvVTW2ndCijrnm55zpvf4DYABgHuhD17KZaAYZjlEBCmIBHqBP17KZaAZgRXdhdGVyigAAbChjL1U1tp3Qoo655uec"
    + "6b3+A2AAYB7oQ9eymWgGGY5RAQViAR6IU9eymWgGYGRFZXhpdHNBYUZkcmFpbnNBYRmOUQBgYIOzIesvYoFiwArqwPAE"
    + "YGAB"

// Saved on March 1st, once DA-1 had been referred to fire. Its `signs` and `trees` went to nobody.
pub const v5_referred =
  "cmVmZXJyYWxzIGRvY2tldAoWPHpliTQLrRTGKL0wFTN8mhidnqmW1WABYkREQS0xhEttjrl/+hj8YkVzaWduc0V0cm"
    + "VlcwFiRGZpcmWLAABsKGMvVTW2nRie0KKOuebnnOm9/gNgAGAe6EPXsploBoPtAwgIzgrg4GAZjlEBCmIBHqBP17KZ"
    + "aAZgZkVleGl0c0FhRXNpZ25zQWFFdHJlZXNBYRmOUQBgYIOzIesvYoFiwArqwPAEYGAB"

// Made from v2_approved on March 4th, when fire had been given `trees`, and a `refer` had sent it
// revision 1 again.
pub const v6_referred_again =
  "cmVmZXJyYWxzIGRvY2tldAr/GAkeiTQLrRTGKL0wFTN8mhidnqmW1WABYkREQS0xhkttDaeOucfDf/oY/GBiRXRyZW"
    + "VzYURmaXJlAeBiRGZpcmWNAABsKGMvVTW2nRie0KIwrY65dsrm55zpvf4DYABgHuhD17KZaAaD7QMICM4K4OBgGZFR"
    + "AQEeoDOOl91oBgpiAR7ooPWgmWgGoQatQtaL+KOOuZvCKvseABBJG+BoBsB0oEABABmQUWRFZXhpdHNBYUV0cmVlc0"
    + "FhGZFRAWBgg7Mh6y9igWLACurA8ARgYAI="
