Link          Give notice  Last day    Excused by         Rent  Double-running   Exit fee
MIL-VIE-100G  2027-04-01   2027-06-30  GVA-MIL-400G  45,000.00       27,000.00       0.00
GVA-MIL-10G   2027-05-01   2027-06-30  MIL-VIE-400G  20,000.00       12,000.00       0.00
HAM-CPH-10G   2027-05-01   2027-05-31  -             10,002.00        2,500.50  15,003.00

                      Rent  Double-running   Exit fees  Rent and fees
This plan        75,002.00       41,500.50   15,003.00      90,005.00
Without waivers  67,002.00       15,500.50  273,003.00     340,005.00

Waivers save 250,000.00.
