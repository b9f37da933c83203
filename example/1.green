# A kidney that tilts gently toward the front. Its back right corner wasn't surveyed.
outline
21.4 14.0
20.6 17.3
19.2 20.0
17.5 22.2
15.5 23.9
13.4 25.2
11.0 26.0
8.4 26.1
5.9 25.3
3.6 23.5
2.0 20.6
1.7 17.2
1.9 14.0
2.4 11.1
3.2 8.2
4.6 5.9
6.5 4.1
8.6 2.8
11.0 2.0
13.6 1.9
16.2 2.6
18.5 4.4
20.3 7.1
21.3 10.5

approach 0 1
origin 0 0
spacing 1
heights 23 29
41.000 41.007 41.014 41.020 41.025 41.028 41.030 41.030 41.027 41.023 41.018 41.011 41.004 40.997 40.989 40.983 40.977 40.973 40.971 40.970 40.971 40.974 40.979
41.015 41.022 41.029 41.035 41.040 41.043 41.045 41.045 41.042 41.038 41.033 41.026 41.019 41.012 41.004 40.998 40.992 40.988 40.986 40.985 40.986 40.989 40.994
41.030 41.037 41.044 41.050 41.055 41.058 41.060 41.060 41.057 41.053 41.048 41.041 41.034 41.027 41.019 41.013 41.007 41.003 41.001 41.000 41.001 41.004 41.009
41.045 41.052 41.059 41.065 41.070 41.073 41.075 41.075 41.072 41.068 41.063 41.056 41.049 41.042 41.034 41.028 41.022 41.018 41.016 41.015 41.016 41.019 41.024
41.060 41.067 41.074 41.080 41.085 41.088 41.090 41.090 41.087 41.083 41.078 41.071 41.064 41.057 41.049 41.043 41.037 41.033 41.031 41.030 41.031 41.034 41.039
41.075 41.082 41.089 41.095 41.100 41.103 41.105 41.105 41.102 41.098 41.093 41.086 41.079 41.072 41.064 41.058 41.052 41.048 41.046 41.045 41.046 41.049 41.054
41.090 41.097 41.104 41.110 41.115 41.118 41.120 41.120 41.117 41.113 41.108 41.101 41.094 41.087 41.079 41.073 41.067 41.063 41.061 41.060 41.061 41.064 41.069
41.105 41.112 41.119 41.125 41.130 41.133 41.135 41.135 41.132 41.128 41.123 41.116 41.109 41.102 41.094 41.088 41.082 41.078 41.076 41.075 41.076 41.079 41.084
41.120 41.127 41.134 41.140 41.145 41.148 41.150 41.150 41.147 41.143 41.138 41.131 41.124 41.117 41.109 41.103 41.097 41.093 41.091 41.090 41.091 41.094 41.099
41.135 41.142 41.149 41.155 41.160 41.163 41.165 41.165 41.162 41.158 41.153 41.146 41.139 41.132 41.124 41.118 41.112 41.108 41.106 41.105 41.106 41.109 41.114
41.150 41.157 41.164 41.170 41.175 41.178 41.180 41.180 41.177 41.173 41.168 41.161 41.154 41.147 41.139 41.133 41.127 41.123 41.121 41.120 41.121 41.124 41.129
41.165 41.172 41.179 41.185 41.190 41.193 41.195 41.195 41.192 41.188 41.183 41.176 41.169 41.162 41.154 41.148 41.142 41.138 41.136 41.135 41.136 41.139 41.144
41.180 41.187 41.194 41.200 41.205 41.208 41.210 41.210 41.207 41.203 41.198 41.191 41.184 41.177 41.169 41.163 41.157 41.153 41.151 41.150 41.151 41.154 41.159
41.195 41.202 41.209 41.215 41.220 41.223 41.225 41.225 41.222 41.218 41.213 41.206 41.199 41.192 41.184 41.178 41.172 41.168 41.166 41.165 41.166 41.169 41.174
41.210 41.217 41.224 41.230 41.235 41.238 41.240 41.240 41.237 41.233 41.228 41.221 41.214 41.207 41.199 41.193 41.187 41.183 41.181 41.180 41.181 41.184 41.189
41.225 41.232 41.239 41.245 41.250 41.253 41.255 41.255 41.252 41.248 41.243 41.236 41.229 41.222 41.214 41.208 41.202 41.198 41.196 41.195 41.196 41.199 41.204
41.240 41.247 41.254 41.260 41.265 41.268 41.270 41.270 41.267 41.263 41.258 41.251 41.244 41.237 41.229 41.223 41.217 41.213 41.211 41.210 41.211 41.214 41.219
41.255 41.262 41.269 41.275 41.280 41.283 41.285 41.285 41.282 41.278 41.273 41.266 41.259 41.252 41.244 41.238 41.232 41.228 41.226 41.225 41.226 41.229 41.234
41.270 41.277 41.284 41.290 41.295 41.298 41.300 41.300 41.297 41.293 41.288 41.281 41.274 41.267 41.259 41.253 41.247 41.243 41.241 41.240 41.241 41.244 41.249
41.285 41.292 41.299 41.305 41.310 41.313 41.315 41.315 41.312 41.308 41.303 41.296 41.289 41.282 41.274 41.268 41.262 41.258 41.256 41.255 41.256 41.259 41.264
41.300 41.307 41.314 41.320 41.325 41.328 41.330 41.330 41.327 41.323 41.318 41.311 41.304 41.297 41.289 41.283      ?      ?      ?      ?      ?      ?      ?
41.315 41.322 41.329 41.335 41.340 41.343 41.345 41.345 41.342 41.338 41.333 41.326 41.319 41.312 41.304 41.298      ?      ?      ?      ?      ?      ?      ?
41.330 41.337 41.344 41.350 41.355 41.358 41.360 41.360 41.357 41.353 41.348 41.341 41.334 41.327 41.319 41.313      ?      ?      ?      ?      ?      ?      ?
41.345 41.352 41.359 41.365 41.370 41.373 41.375 41.375 41.372 41.368 41.363 41.356 41.349 41.342 41.334 41.328      ?      ?      ?      ?      ?      ?      ?
41.360 41.367 41.374 41.380 41.385 41.388 41.390 41.390 41.387 41.383 41.378 41.371 41.364 41.357 41.349 41.343      ?      ?      ?      ?      ?      ?      ?
41.375 41.382 41.389 41.395 41.400 41.403 41.405 41.405 41.402 41.398 41.393 41.386 41.379 41.372 41.364 41.358      ?      ?      ?      ?      ?      ?      ?
41.390 41.397 41.404 41.410 41.415 41.418 41.420 41.420 41.417 41.413 41.408 41.401 41.394 41.387 41.379 41.373      ?      ?      ?      ?      ?      ?      ?
41.405 41.412 41.419 41.425 41.430 41.433 41.435 41.435 41.432 41.428 41.423 41.416 41.409 41.402 41.394 41.388      ?      ?      ?      ?      ?      ?      ?
41.420 41.427 41.434 41.440 41.445 41.448 41.450 41.450 41.447 41.443 41.438 41.431 41.424 41.417 41.409 41.403      ?      ?      ?      ?      ?      ?      ?
