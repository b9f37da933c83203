# Two tiers, with a bank between them.
outline
19.8 15.0
19.3 18.7
18.1 22.0
16.3 24.5
14.4 26.4
12.3 28.0
10.0 29.0
7.5 29.0
5.1 27.7
3.2 25.2
1.9 22.0
1.4 18.5
1.2 15.0
1.4 11.5
1.9 8.0
3.2 4.8
5.1 2.3
7.5 1.0
10.0 1.0
12.3 2.0
14.4 3.6
16.3 5.5
18.1 8.0
19.3 11.3

approach 0.2 1
origin 0 0
spacing 1
heights 21 31
37.800 37.808 37.816 37.824 37.832 37.840 37.848 37.856 37.864 37.872 37.880 37.888 37.896 37.904 37.912 37.920 37.928 37.936 37.944 37.952 37.960
37.810 37.818 37.826 37.834 37.842 37.850 37.858 37.866 37.874 37.882 37.890 37.898 37.906 37.914 37.922 37.930 37.938 37.946 37.954 37.962 37.970
37.820 37.828 37.836 37.844 37.852 37.860 37.868 37.876 37.884 37.892 37.900 37.908 37.916 37.924 37.932 37.940 37.948 37.956 37.964 37.972 37.980
37.830 37.838 37.846 37.854 37.862 37.870 37.878 37.886 37.894 37.902 37.910 37.918 37.926 37.934 37.942 37.950 37.958 37.966 37.974 37.982 37.990
37.840 37.848 37.856 37.864 37.872 37.880 37.888 37.896 37.904 37.912 37.920 37.928 37.936 37.944 37.952 37.960 37.968 37.976 37.984 37.992 38.000
37.850 37.858 37.866 37.874 37.882 37.890 37.898 37.906 37.914 37.922 37.930 37.938 37.946 37.954 37.962 37.970 37.978 37.986 37.994 38.002 38.010
37.860 37.868 37.876 37.884 37.892 37.900 37.908 37.916 37.924 37.932 37.940 37.948 37.956 37.964 37.972 37.980 37.988 37.996 38.004 38.012 38.020
37.870 37.878 37.886 37.894 37.902 37.910 37.918 37.926 37.934 37.942 37.950 37.958 37.966 37.974 37.982 37.990 37.998 38.006 38.014 38.022 38.030
37.880 37.888 37.896 37.904 37.912 37.920 37.928 37.936 37.944 37.952 37.960 37.968 37.976 37.984 37.992 38.000 38.008 38.016 38.024 38.032 38.040
37.890 37.898 37.906 37.914 37.922 37.930 37.938 37.946 37.954 37.962 37.970 37.978 37.986 37.994 38.002 38.010 38.018 38.026 38.034 38.042 38.050
37.900 37.908 37.916 37.924 37.932 37.940 37.948 37.956 37.964 37.972 37.980 37.988 37.996 38.004 38.012 38.021 38.029 38.037 38.045 38.053 38.061
37.910 37.918 37.926 37.934 37.942 37.950 37.958 37.966 37.975 37.983 37.991 37.999 38.007 38.015 38.024 38.032 38.040 38.049 38.057 38.066 38.075
37.920 37.928 37.937 37.945 37.953 37.961 37.969 37.978 37.986 37.994 38.003 38.011 38.020 38.029 38.038 38.047 38.056 38.066 38.076 38.086 38.097
37.931 37.940 37.948 37.957 37.965 37.974 37.982 37.991 38.000 38.010 38.019 38.029 38.039 38.050 38.061 38.073 38.085 38.098 38.112 38.127 38.143
37.945 37.954 37.963 37.973 37.982 37.992 38.003 38.014 38.025 38.037 38.050 38.064 38.079 38.094 38.111 38.129 38.149 38.169 38.192 38.215 38.239
37.967 37.978 37.990 38.003 38.016 38.030 38.046 38.062 38.080 38.099 38.119 38.141 38.164 38.188 38.213 38.239 38.266 38.292 38.319 38.345 38.371
38.013 38.030 38.049 38.069 38.090 38.113 38.136 38.161 38.187 38.213 38.240 38.267 38.293 38.319 38.344 38.367 38.390 38.411 38.431 38.450 38.467
38.109 38.135 38.161 38.188 38.214 38.241 38.267 38.292 38.316 38.339 38.361 38.381 38.400 38.418 38.434 38.450 38.464 38.477 38.490 38.502 38.513
38.241 38.265 38.288 38.311 38.331 38.351 38.369 38.386 38.401 38.416 38.430 38.443 38.455 38.466 38.477 38.488 38.498 38.507 38.517 38.526 38.535
38.337 38.353 38.368 38.382 38.395 38.407 38.419 38.430 38.441 38.451 38.461 38.470 38.480 38.489 38.498 38.506 38.515 38.523 38.532 38.540 38.549
38.383 38.394 38.404 38.414 38.424 38.433 38.442 38.451 38.460 38.469 38.477 38.486 38.494 38.502 38.511 38.519 38.527 38.535 38.543 38.552 38.560
38.405 38.414 38.423 38.431 38.440 38.448 38.456 38.465 38.473 38.481 38.489 38.497 38.505 38.514 38.522 38.530 38.538 38.546 38.554 38.562 38.570
38.419 38.427 38.435 38.443 38.451 38.459 38.468 38.476 38.484 38.492 38.500 38.508 38.516 38.524 38.532 38.540 38.548 38.556 38.564 38.572 38.580
38.430 38.438 38.446 38.454 38.462 38.470 38.478 38.486 38.494 38.502 38.510 38.518 38.526 38.534 38.542 38.550 38.558 38.566 38.574 38.582 38.590
38.440 38.448 38.456 38.464 38.472 38.480 38.488 38.496 38.504 38.512 38.520 38.528 38.536 38.544 38.552 38.560 38.568 38.576 38.584 38.592 38.600
38.450 38.458 38.466 38.474 38.482 38.490 38.498 38.506 38.514 38.522 38.530 38.538 38.546 38.554 38.562 38.570 38.578 38.586 38.594 38.602 38.610
38.460 38.468 38.476 38.484 38.492 38.500 38.508 38.516 38.524 38.532 38.540 38.548 38.556 38.564 38.572 38.580 38.588 38.596 38.604 38.612 38.620
38.470 38.478 38.486 38.494 38.502 38.510 38.518 38.526 38.534 38.542 38.550 38.558 38.566 38.574 38.582 38.590 38.598 38.606 38.614 38.622 38.630
38.480 38.488 38.496 38.504 38.512 38.520 38.528 38.536 38.544 38.552 38.560 38.568 38.576 38.584 38.592 38.600 38.608 38.616 38.624 38.632 38.640
38.490 38.498 38.506 38.514 38.522 38.530 38.538 38.546 38.554 38.562 38.570 38.578 38.586 38.594 38.602 38.610 38.618 38.626 38.634 38.642 38.650
38.500 38.508 38.516 38.524 38.532 38.540 38.548 38.556 38.564 38.572 38.580 38.588 38.596 38.604 38.612 38.620 38.628 38.636 38.644 38.652 38.660
