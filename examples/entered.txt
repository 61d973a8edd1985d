Due on 2024-01-01 under the revised ruling
  City owes Rivera  748,800.00

The award
                                   Original     Revised       Change
  injury                       1,000,000.00  600,000.00  -400,000.00
  Less the claimant's fault            0.00        0.00         0.00
  Less credit for settlements          0.00        0.00         0.00
  Judgment                     1,000,000.00  600,000.00  -400,000.00
  Prejudgment interest           100,000.00  120,000.00    20,000.00
  Post-judgment interest         110,000.00   28,800.00   -81,200.00
  Less payments received               0.00        0.00         0.00
  Less interest on refunds             0.00        0.00         0.00
  Less settlement surplus              0.00        0.00         0.00
  The claimant is still owed   1,210,000.00  748,800.00  -461,200.00
  The claimant must return             0.00        0.00         0.00

Each defendant and the claimant, under the revised ruling
        Fault       Share    Interest  Paid        Owes  Collectible
  City   100%  600,000.00  148,800.00  0.00  748,800.00   748,800.00

City to Rivera: injury
  Principal                                                600,000.00
  Interest from 2021-01-01                                 148,800.00
  Added 120,000.00 of interest to principal on 2023-01-01        0.00
  Balance                                                  748,800.00
