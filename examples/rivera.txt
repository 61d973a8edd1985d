Due on 2027-01-07 under the revised ruling
  Acme Paving owes Rivera     372,269.58
  Bolt Electric owes Rivera   159,544.10
  Rivera must return to City  117,926.38
  Acme Paving owes City       153,569.11
  Bolt Electric owes City      77,686.43

The award
                                   Original       Revised       Change
  medical costs                  400,000.00    400,000.00         0.00
  pain and suffering           1,600,000.00    900,000.00  -700,000.00
  Less the claimant's fault     -100,000.00    -65,000.00    35,000.00
  Less credit for settlements   -200,000.00   -130,000.00    70,000.00
  Judgment                     1,700,000.00  1,105,000.00  -595,000.00
  Interest                       217,089.65    125,516.66   -91,572.99
  Less payments received        -800,000.00   -800,000.00         0.00
  Less interest on refunds             0.00    -16,629.36   -16,629.36
  Less settlement surplus              0.00          0.00         0.00
  The claimant is still owed   1,117,089.65    531,813.68  -585,275.97
  The claimant must return             0.00    117,926.38   117,926.38

Each defendant and the claimant, under the revised ruling
                 Fault       Share   Interest        Paid        Owes  Collectible
  City             35%  455,000.00  21,264.64  800,000.00        0.00         0.00
  Acme Paving      35%  455,000.00  72,976.42        0.00  372,269.58   372,269.58
  Bolt Electric    15%  195,000.00  31,275.60        0.00  159,544.10   159,544.10
