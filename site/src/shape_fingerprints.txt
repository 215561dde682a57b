474975ad 859a8a0c 84e4e01d 68ec007a 003f2e0a 58bc8182 7c258159 8fbc2837 bf1e55d3 e60c02e9
dbed00af 908174e8 4d46445a ffdfe7e2 78178b41 d8da3079 95b9735d b19a5bd9 8318f627 21706c8f
2dacb7bc d9e565c7 37ce4037 8e90dc3f 111007da 3c578342 70a1fd1d 06c69951 4f732946 75ee1db2
feeaf733 b154185f c12d8ed6 b43b8034 55b16b0f cb3d7dbd 4707dc2e 8f6dbfb4 ed1bc232 14eca08e
12778315 cb7a02d8 af0cda83 4315390e 41dbec14 2c856e6e a874049b 2763794d b934cafd 9aadf062
f832155f 4d99c9a1 05b2b2f5 8854035f c84a7799 49039c61 2b7c7992 7d7db7ca e2cc21ab ac5ca106
