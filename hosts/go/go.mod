module variantnotes

go 1.22
